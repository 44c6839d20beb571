"""Opens pages in Chromium for the other scripts. Importing it skips a script if there's none."""
import os
import shutil
import subprocess
import sys

if not shutil.which("chromium"):
    with open(os.environ["SKIP_FILE"], "w") as skip:
        skip.write("Chromium isn't installed")
    sys.exit(0)


def play(body, script, *options):
    """Opens a page with this <body>, runs the script in it, and returns what Chromium prints."""
    with open("page.html", "w", encoding="utf-8") as page:
        page.write(f"<meta charset='utf-8'>{body}")
        # The animation's clock only starts once the page has loaded.
        page.write(f"<script>onload = () => setTimeout(() => {{{script}}}, 10)</script>")
    browser = ["chromium", "--headless", "--no-sandbox", "--user-data-dir=profile", *options]
    return subprocess.check_output(
        [*browser, "file://" + os.path.abspath("page.html")], text=True, timeout=120
    )
