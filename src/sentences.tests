import ./wording { Wording }

// The example has a bar at each boundary. It's tried on one line, and wrapped at every space.
fn splits_at_bars(example: Str) -> Bool {
  [example.replace("\n", " "), example.replace(" ", "\n")].all(marked => {
    split(marked.replace("|", "")).join("|") == marked
  })
}

test "a stop, a question mark or an exclamation mark ends a sentence" {
  expect splits_at_bars(
    each(
      "It rained.| Did it?| Yes!| No stop here",
      "He didn't.| Anna did (twice).| Ben, too.",
      "_Never._| Anna meant it.",
      "She read _Emma_.| Ben wrote to Mr. ___.| Cal slept.",
    )
  )
}

test "the stop in an abbreviation, an initial or a number doesn't cut its sentence" {
  expect splits_at_bars(
    each(
      "Mr. Hale met Dr. Okafor in St. Ives.| Both left.",
      "J. A. Smith joined the U.S. Navy at 9 a.m. on Monday.",
      "It cost 3.50 at No. 5, says example.Com.",
      "John F. \"Jack\" Kennedy spoke.",
      "Lieut. Hale met Brig. Gen. Ross and Msgr. Dunn at Sault Ste. Marie.",
      "Sra. Ortiz wrote to Wm. Blake on Tues. Sept. 5.",
      "They lived on Baker St.| The house is gone.",
    )
  )
}

test "a `_` after a stop can hide an initial or an abbreviation" {
  expect splits_at_bars(each("He met _J._| Smith.", "Ask a man, _i_._e_.| Tom."))
}

test "a list number starts its item" {
  expect splits_at_bars(
    each(
      "9. Heat it.| 10. Mix it!| 11. then bake.",
      "Do this: 01. Heat it.| 02. Mix it.| Or this: 1. Wait, etc. 2. Go.",
      "1. Count to 3.| Mix it.| 2. Bake it.",
      "1. He lived at No.| 2. Tom ran.",  // This 2 can't be told from a list's.
    )
  )
}

test "a list isn't known after a stop or a mark, past 99, or in the form `1)`" {
  expect splits_at_bars(
    each(
      "Do this. 1.| Heat it. 2.| Mix it.",
      "99. Heat it. 100.| Mix it.",
      "“1.| Heat it.”",
      "**Rules:** 1.| Never lie.",
      "1) Heat it. 2) Mix it.",
    )
  )
}

test "speech stays with the words that say who spoke" {
  expect splits_at_bars(
    each(
      "\"Stop!\" she said.| \"Why?\" I asked.",
      "“Stop!” Anna cried.| “Go home.”| Ben went.",
      "“So did I.”| Anna nodded.",
      "‘Who?’| ‘Nobody!’| She shut the door.",
      "« Halte ! » cria-t-il.| « Non. »| Anne partit.",
      "„Halt!“, rief er.| »Nein.«| Anna ging.",
    )
  )
}

test "a speech in double marks in the middle of a sentence isn't divided" {
  expect splits_at_bars(
    each(
      "He asked, “Why? Why me?” and left.| Ben stayed.",
      "It read \"Shut. Go home\" (or so), and \"Bull. Keep out\"... which we did.",
      "“I saw it.| He yelled \"Stop! Thief!\" and ran.| That's all,” she said.",
      "“Never closed.| She cried “Stop! Thief!” and ran.",
      "He cried “Stop! Thief!” ʼcause he could.",
      "Il cria “Halte! Voleur!” à Anne.",
    )
  )
}

test "a speech is divided unless it's in double marks, after a word and before a lowercase one" {
  expect splits_at_bars(
    each(
      "Ben sat.| —“I came.| I saw,” she said.",
      "She cried “Stop!| Thief” 5 times.",
      "She cried “Stop!| Thief!”",
      "She cried ‘Stop!| Thief!’ and ran.",
      "She cried “Stop!| Thief!\" and ran.",
      "He said \"go\" twice.| Ben said \"no\" and sat.",
    )
  )
}

test "an aside in the middle of a sentence isn't divided" {
  expect splits_at_bars(
    each(
      "He hid (it was dark [very dark.] Nobody saw) and slept.| Ben sat.",
      "He hid (it was [dark. Nobody saw) and slept.",
      "He hid (it was dark.| Anna sang (why? Nobody knew) all night.",
      "(It was late.| Tom [who? Nobody knew] ran.)| Ben sat.",
      "She left ( it was cold. Rain fell. )| Ben stayed.",
      "船长（天哪！他才二十岁）走了。|下雨了。",
    )
  )
}

test "a stop ends a sentence even between two dashes, or inside a name" {
  expect splits_at_bars(
    each("The captain—God help him!| I never liked him—went below.", "She joined Yahoo!| Japan.")
  )
}

test "a closing mark with a space before it stays with its sentence" {
  expect splits_at_bars(
    each(
      "“Did he say ‘Go?’\u{202f}” Anna asked.| Ben nodded.",
      "\"He said 'Go!' \" Ben cried.",
      "“He said ‘Go.’ ”| Cal left.",
      "« Halte ! », Anne cria.",
    )
  )
}

test "an opening mark after a space starts the next sentence" {
  expect splits_at_bars(
    each(
      "“Go.”| ’Tis late.",
      "\"Go!\"| 'Why?'",
      "\"Go!\"| \"—And you?\"",
      "\"Go!\" '—And you?'",  // This one could as well close an outer quotation.
      "“Go!”| “ ‘Why?’ ”",
      "Er ging.| »›Nie‹.«",
    )
  )
}

test "an ellipsis ends a sentence only before a word that clearly starts one" {
  expect splits_at_bars(
    each("Well... I suppose… Anna knows . . . Ben too.", "He trailed off…| She waited.")
  )
}

test "marks are never a sentence by themselves" {
  expect splits_at_bars(
    each(
      "“… And then he left.”| Tom ran.",
      ". . . But why?",
      "?! Tom ran.",
      "ʼ… And so. ʼ",
      "。他走了。",
    )
  )
}

test "ʼ is a letter in the text after a stop, but not in the word after a speech" {
  expect splits_at_bars(each("He ran.| ʼcause he could.", "He ran. ’cause he could."))
  expect splits_at_bars(each("他走了。| ”ʼ好。", "他走了。 ”|‘好。"))
  expect splits_at_bars("He cried “Stop! Thief!” {each("ʼ", "’")}cause he could.")
}

test "an unseen filler is a letter after a stop or a speech, but is no sentence's first word" {
  expect splits_at_bars(
    each(
      "He ran.| \u{3164}and hid.",
      "He cried “Stop!| Thief!” \u{3164}and ran.",
      "\u{3164}. Tom ran.",
    )
  )
}

test "a word that's broken, or has its accents typed apart, doesn't end a sentence early" {
  sentence = each(
    "They sailed to St. He-\nlena in May.",
    "They sailed to St. He\u{ad}lena in May.",
    "“Stop!” Her-\nbert cried.",
    "Ask Mes-\nsrs. Hale and Dunn.",
    "“Stop!” He\u{301}le\u{300}ne cried.",
    "We read E\u{301}. Zola twice.",
  )

  expect split(sentence) == [sentence]
}

test "a Chinese or Japanese sentence needs no space after its stop" {
  expect splits_at_bars(each("下雨了。|“走吧。”|他走了。", "「行こう！」と言った。|雨だ。"))
}

test "dividing a paragraph into sentences loses and repeats no text" (parts: List<Text>) {
  paragraph = parts.join(each(". ", "!” A", "。"))
  expect split(paragraph).join("") == paragraph
}

// Where each sentence ends, counted so that spaces, hyphens and quotation marks make no difference.
fn ends(paragraph: Str) -> Set<Int> {
  var found = Set<Int>(), read_so_far = ""
  for sentence in split(paragraph) {
    read_so_far.add(sentence)
    found.add(Wording.of(read_so_far).bytes.size)
  }

  found
}

// Ways to set a word, which may be broken at one place.
table Setting | at_break: Str | has_loose_accents: Bool {
  whole       | ""            | false
  decomposed  | ""            | true
  hyphen      | "-\n  "       | false
  typeset     | "\u{2010}\n"  | true
  soft        | "\u{ad}"      | false
  soft_wrap   | "\u{ad}\n"    | false
  zero_width  | "\u{200b}\n"  | false
  joiner      | "\u{2060}"    | false
}

fn Setting.apply(self, word: Str, at: Int) -> Text {
  letters = word.char_list().map(c => "{c}")
  cut = min(at, letters.size - 1)
  text = if cut == 0 {
    word
  } else {
    letters[..cut].join("") + @at_break + letters[cut..].join("")
  }

  if @has_loose_accents { unicode.nfd(text) } else { text }
}

test "however the words around a stop are set, it ends no sentence that it otherwise wouldn't" {
  before = each("Messrs", "ex-Gov", "approx", "É", "Stop")
  stop = each(". ", "!” ")
  after = each("Helena", "Thérèse", "Andrew", "There")
  (setting, at) = (each(Setting.all), each(2..=4))
  plain = ends("See {before}{stop}{after} go.")
  expect plain.has_all(ends("See {setting.apply(before, at)}{stop}{after} go."))
  expect plain.has_all(ends("See {before}{stop}{setting.apply(after, at)} go."))
}

table Nesting | outer: (Str, Str) | inner: (Str, Str) {
  american    | ("“", "”")        | ("‘", "’")
  british     | ("‘", "’")        | ("“", "”")
  typed       | ("\"", "\"")      | ("'", "'")
  typed_uk    | ("'", "'")        | ("\"", "\"")
  french      | ("«", "»")        | ("‹", "›")
}

test "spaces between nested quotation marks don't change the sentences" {
  nesting = each(Nesting.all)
  (outer, inner) = (nesting.outer, nesting.inner)
  speech = "{outer.0}~{inner.0}Go{each(".", "!", "…")}{inner.1}~{outer.1}"
  paragraph =
    "Ben sat. {speech}" + each("", " Anna said.", ", Anna said.", "—Anna.", " He ran.", " {speech}")
  space = each(" ", "\u{202f}", "\n")
  spaced = split(paragraph.replace("~", space)).map(sentence => sentence.replace(space, ""))
  expect spaced == split(paragraph.replace("~", "")).map(sentence => sentence.replace(space, ""))
}

table Token | text: Str {
  capital   | " Then"
  lowercase | " ran"
  number    | "\n5"
  stop      | "."
  shout     | "! The"
  comma     | ","
  opening   | " “"
  closing   | "”"
  straight  | "\""
  spaced    | " \""
}

// The positions of each speech's two marks, in text whose characters are given.
fn modeled_speeches(chars: [Char]) -> List<(Int, Int)> {
  var found = List<(Int, Int)>()
  for at, c in chars {
    opens = c == '“' or (c == '"' and chars[..at].count(other => other == '"') % 2 == 0)
    closer = if c == '“' { '”' } else { '"' }
    if opens and chars[at + 1..].find(closer) is some(offset) { found.push((at, at + 1 + offset)) }
  }

  found
}

// An aside runs from a bracket to the first place where as many of its shape have closed as opened.
fn modeled_asides(chars: [Char]) -> List<(Int, Int)> {
  var found = List<(Int, Int)>()
  for open, opener in chars {
    if opener is not '(' | '[' { continue }

    closer = if opener == '(' { ')' } else { ']' }
    for close in open..chars.size {
      inside = chars[open..close + 1]
      if inside.count(c => c == opener) == inside.count(c => c == closer) {
        found.push((open, close))
        break
      }
    }
  }

  found
}

fn is_in_word(c: Char) -> Bool { c is 'a'..='z' | 'A'..='Z' | '0'..='9' }

// Text in single marks or braces is divided at every stop that can end a sentence. The model starts
// from those places, and passes over the ones that README.md says are inside a sentence.
fn modeled_split(paragraph: Str) -> List<Text> {
  chars = paragraph.char_list()
  asides = modeled_asides(chars)
  var found = List<Text>(), start = 0, end = 0
  single = paragraph.replace("“", "‘").replace("”", "’").replace("\"", "'")
  braced = single.replace("(", `{`).replace("[", `{`).replace(")", `}`).replace("]", `}`)
  for part in split(braced) {
    end += part.char_count()
    stop = chars[..end].find_last_where(c => c is '.' | '!') else 0
    is_in_speech = modeled_speeches(chars).any(((open, close)) => {
      start <= open < stop < close
        and chars[start..open].any(is_in_word)
        and chars[close..].first_where(is_in_word) is some('a'..='z')
    })

    is_in_aside = asides.any(((open, close)) => {
      start <= open < end <= close and chars[start..open].any(is_in_word)
    })

    if end == chars.size or not (is_in_speech or is_in_aside) {
      found.push(chars[start..end].map(c => "{c}").join(""))
      start = end
    }
  }

  found
}

test "any mix of words, stops and double marks is divided as the model says" (tokens: List<Token>) {
  paragraph = tokens.map(token => token.text).join("")
  expect split(paragraph).map(sentence => Text(sentence)) == modeled_split(paragraph)
}

table Bracket  | text: Str {
  round        | " ("
  round_close  | ")"
  square       | "["
  square_close | "]"
  spaced_close | "\n)"
}

type Run = List<Token> where it.size <= 4

test "any mix of words, stops, double marks and brackets is divided as the model says" (
  runs: List<(Run, Bracket)>,
) {
  paragraph =
    runs.map(((run, bracket)) => run.map(token => token.text).join("") + bracket.text).join("")
  expect split(paragraph).map(sentence => Text(sentence)) == modeled_split(paragraph)
}

// Each of these is treated in its own way, before a full stop or after one.
table Word     | text: Str {
  title        | "Dr"
  dotted_title | "e.g"
  broken_title | "Mes-\nsrs"
  abbreviation | "St"
  initial      | "É"
  initials     | "H.M.S"
  proper       | "Emma"
  opening      | "The"
  lowercase    | "ran"
  one          | "1"
  two          | "2"
}

test "no mix of `_` and `*` between words and their full stops changes the sentences" (
  words: List<Word>,
) {
  (marks, closer) = (each("_", "*", "**", "_**"), each("", "”"))
  plain = words.map(word => " {word.text}.{closer}").join("")
  marked = plain.replace(".{closer} ", "{marks}.{closer} ")
  expect split(marked).join("|").replace(marks, "") == split(plain).join("|")
}

table Phrase   | text: Str {
  ended        | "Mix."
  shouted      | "Go!"
  spoken       | "‘Go!’"
  trailing     | "So…"
  title        | "Dr."
  abbreviation | "etc."
  colon        | "rules:"
  lowercase    | "and"
  opening      | "The"
  bare_number  | "2"
  decimal      | "1.2."
  bracketed    | "(1."
}

// Most numbers are a small step from the one before, so that lists often go on.
type Step = Int where 0 <= it <= 2
type ListWord = phrase(Phrase) | one | next | stepped(Step) | ninety_nine

fn word_counts(paragraph: Str) -> List<Int> {
  split(paragraph).map(sentence => unicode.words(sentence).size)
}

test "a list number divides sentences as a name would, and no other number does" (
  words: List<ListWord>,
) {
  space = each(" ", "\n", " \u{a0}")
  var listed = "", named = "", number = 0, last_in_list: Int? = none
  for at, word in words {
    match word {
      :phrase(phrase) => {
        listed.add("{space}{phrase.text}")
        named.add(" {phrase.text}")
        continue
      }
      :one => number = 1
      :next => number += 1
      :stepped(step) => number += step
      :ninety_nine => number = 99
    }

    is_first = at == 0 or (number == 1 and words[at - 1] is :phrase(:colon))
    is_in_list = number < 100 and (is_first or last_in_list == number - 1)
    if is_in_list { last_in_list = number }
    listed.add("{space}{number}.")
    named.add(if is_in_list { " Tom" } else { " 1984." })
  }

  expect word_counts(listed) == word_counts(named)
}
