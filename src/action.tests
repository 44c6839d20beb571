import ./cast { Role }
import ./reasons
import ./scene { Deed, Sign }

test "everything that a stranger might say can be written, in a bubble of one or two lines" {
  var sayings: List<Text> = Role.all.map(role => Text(role.farewell))
  for sign in Sign.all {
    for deed in Deed.all {
      if reasons.reason(sign, deed) is some(words) { sayings.push(words) }
    }
  }

  for words in sayings {
    expect 1 <= bubble(words, 1.0).text().count("aria-label") <= 2
  }
}
