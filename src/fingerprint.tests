fn of_forms(forms: [List<u8>]) -> Fingerprint {
  var all = Fingerprint {}
  for form in forms { all = all.plus(empty_form.after(form)) }
  all
}

test "letters go before many forms as they do before each" (start: List<u8>, forms: [List<u8>]) {
  expect of_forms(forms).after(start) == of_forms(forms.map(form => start + form))
  expect of_forms(forms).times(2) == of_forms(forms + forms.reversed())
}

test "no two pairs of short forms have the same fingerprint" {
  var forms: List<List<u8>> = [[]], seen = Set<Fingerprint>()
  for at in 0..40 {
    for letter in 0..3 { forms.push(forms[at] + [u8(letter)]) }
  }

  for second in 0..forms.size {
    for first in 0..=second {
      expect seen.add(of_forms([copy forms[first], copy forms[second]]))
    }
  }
}
