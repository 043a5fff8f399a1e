// Finds the marks that tie a word or a number together: an apostrophe between two letters, as in
// "won't", and a separator between two digits, as in "1,500", "3.5", "10:30" or "1/2".
import unicode
import ./characters { Kind }

// The last that was read of a text.
pub type Tail = letter | letter_and_apostrophe | digit | digit_and_separator | other

// These are the four marks, their wide forms, and the slash of a typeset fraction.
pub fn is_separator(c: Char) -> Bool {
  c is ',' | '.' | ':' | '/' | '，' | '．' | '：' | '\u{ff0f}' | '\u{2044}'
}

// `kind` is that of `c`, which the caller already has.
pub fn Tail.after(self, c: Char, kind: Kind) -> Tail {
  if kind is :accent | :soft_hyphen | :invisible { return self }
  if kind is :apostrophe {
    return if self is :letter { :letter_and_apostrophe } else { :other }
  }

  if is_separator(c) {
    return if self is :digit { :digit_and_separator } else { :other }
  }

  if unicode.is_digit(c) { return :digit }
  if kind is :letter { :letter } else { :other }
}

// Whether reading a character that leaves `next` completes a tie.
pub fn Tail.is_tied_to(self, next: Tail) -> Bool {
  (self, next) is (:letter_and_apostrophe, :letter) | (:digit_and_separator, :digit)
}
