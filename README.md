# pickups

`pickups` is a command for audiobook editors. It reads a proofer's pickup sheet, which lists the mistakes in a recording, against a script with numbered paragraphs. It prints the sentences that the narrator must record again, in reading order. If the script has been revised, it moves a cue to its one new place, or rejects it and says why.

## Running it

Build the program, and give it a sheet and a script:

    stet build
    tmp/main examples/sheet.txt examples/script.txt

This is the sheet:

    # paragraph | quotation | correction
    2 | a buoy answered | say "boy", not "boo-ee"
    1 | steps of the quay | say "key"
    2 | "Don't look back," said Niamh | say "Neev"
    1 | counting the well-worn
        steps | you read "well-known"
    4 | the bell rang twice | page noise
    4 Nobody slept, too fast

This is the script:

    # The Night Ferry, second draft

    [1] The ferry left at dusk. Mrs. Quayle stood at the rail, counting the well-
    worn steps of the quay as they slid away.

    [2] “Don’t look back,” said Niamh. The bell rang twice.

    [3] By midnight the fog had closed in. The bell rang twice, and somewhere
    to starboard a buoy answered.

    [4] Nobody slept.

The command prints:

    Retake 1: Paragraph 1, sentence 2
      Read: Mrs. Quayle stood at the rail, counting the well-worn steps of the quay as they slid away.
      Line 5: counting the well-worn steps
        Fix: you read "well-known"
      Line 3: steps of the quay
        Fix: say "key"

    Retake 2: Paragraph 2, sentence 1
      Read: “Don’t look back,” said Niamh.
      Line 4: "Don't look back," said Niamh
        Fix: say "Neev"

    Retake 3: Paragraph 3, sentence 2
      Read: The bell rang twice, and somewhere to starboard a buoy answered.
      Line 2 (moved from paragraph 2): a buoy answered
        Fix: say "boy", not "boo-ee"

    Rejected line 7: the quotation isn't in paragraph 4, and 2 other passages match
      Cue: 4 | the bell rang twice | page noise
      Paragraph 2, sentence 2: The bell rang twice.
      Paragraph 3, sentence 2: The bell rang twice, and somewhere to starboard a buoy answered.

    Rejected line 8: expected PARAGRAPH | QUOTATION | CORRECTION (indent a line to continue a cue)
      Cue: 4 Nobody slept, too fast

    6 cues: 4 accepted (1 moved) in 3 retakes, 2 rejected

It exits with 0 if every cue was accepted, 1 if any was rejected, 2 if the command line, a file or the script's format is wrong, and 3 if the output couldn't be written.

There are two options, which may be combined. [`--by-ear`](#cues-quoted-by-ear) is for quotations that were typed as heard, and [`--lead-in`](#lead-ins) adds the sentence before each retake.

## The two files

Both files are UTF-8, and a comment is a line that starts with `#` and a space.

**In the sheet,** each cue has a paragraph number, a quotation and a correction, with bars between them. Write `\|` for a bar in the text. Blank lines are skipped. To continue a cue, indent the next line further than its first. Such a line with no bars is always taken as more of that cue, even if you meant it as a new one.

**In the script,** a paragraph begins with its number in brackets at the start of a line. Numbers must rise, and may skip. A comment goes at the top, or after a blank line.

- If every line that isn't blank or a comment starts with such a number, each is a paragraph. That holds even if wrapping put a `[7]` there, so indent a number that's part of the text.
- Otherwise a paragraph runs to a blank line, and may wrap anywhere between words. If a line inside it starts with a number in brackets that a paragraph could have there, the script is refused: add a blank line, or indent the number. Any other such number is text.

## How a cue is placed

A quotation matches whole words within one paragraph, and a hyphen, an apostrophe or other punctuation divides words. In writing such as Chinese or Korean, each character is a word. Line wrapping, quotation marks, dashes and capitals make no difference, but accents and other punctuation do. A single mark between two letters is spelling, so "we'll" isn't "well", and un‘real’ isn't "unreal".

- A cue that matches in the paragraph it names stays there. It's rejected if its matches there need different retakes.
- Any other cue is *stale*, including one that names a paragraph which the script doesn't have. It's moved if exactly one passage in the script matches, and that match isn't partial. Otherwise it's rejected, with any matches as its candidates.
- Cues in the same sentence share one retake, and a quotation that runs across sentences joins them into one.

A match is *partial* if it starts or ends at an apostrophe between two letters, as "She won" does in "She won't", or at a comma, full stop, colon or slash between two digits, as "500 men" does in "1,500 men". It still counts as a match, so "Niamh" is accepted where its own paragraph has "Niamh's".

That rule has limits, which let a stale cue move to half of a word or a number:

- A match that stops at a hyphen, wrapped or not, isn't partial, since a hyphen that wrapping put in can't be told from the one in "well-known". So "happy" can move to "un-" and "happy" on two lines.
- A number that's wrapped after its slash or comma counts as two. So "2 cup" can move to "1/" and "2 cup" on two lines.

## Cues quoted by ear

Use `--by-ear` when the proofer typed what they heard. Leave it out if quotations were pasted from the script, and punctuation should tell passages apart.

    echo '1 | Mrs Quayle stood ... slid away | too fast' | tmp/main --by-ear /dev/stdin examples/script.txt

That prints:

    Retake 1: Paragraph 1, sentence 2
      Read: Mrs. Quayle stood at the rail, counting the well-worn steps of the quay as they slid away.
      Line 1 (by ear): Mrs Quayle stood ... slid away
        Fix: too fast

    1 cue: 1 accepted (0 moved, 1 by ear) in 1 retake, 0 rejected

A match by ear is like an exact match, except that in both texts:

- Apostrophes and `. , ; : ! ? … ( ) _ *` don't count. Inside a word they may or may not divide it, so `dont` matches "don't", and `1500` matches "1,500".
- A full stop between two digits counts as a space, so `35` isn't "3.5".
- Accents on the letters a to z don't count. The stroke in ø, ł or đ is spelling, so `Soren` doesn't match "Søren".

The match runs from its first word to its last, and is partial by the same rule. A quotation with nothing but those marks is placed as it is without the option. Any other is placed by the first of these steps that finds anything:

1. The named paragraph is searched for exact matches.
2. It's searched for matches by ear.
3. If `...` or `…` divides the quotation into two or more pieces with words, each sentence of that paragraph that holds them all, by ear, in order and without overlap, is one match. A spaced `. . .` stands for no words.
4. The cue is stale, and dots stand for no words. Every match by ear in the script is a candidate, exact or not. The cue is moved if there's just one, and that isn't partial.

In the first three steps, a cue whose matches need different retakes is rejected. One that's accepted without an exact match is marked and counted, so that you can check it. When nothing matches, the rejection shows the named paragraph, if it has text.

## Lead-ins

A sentence that's recorded cold rarely matches the tone and pace around it. With `--lead-in`, a retake also gives the sentence just before it, for the narrator to record as a run-up.

    echo '3 | a buoy | say "boy"' | tmp/main --lead-in /dev/stdin examples/script.txt

That prints:

    Retake 1: Paragraph 3, sentence 2
      Lead-in: By midnight the fog had closed in.
      Read: The bell rang twice, and somewhere to starboard a buoy answered.
      Line 1: a buoy
        Fix: say "boy"

    1 cue: 1 accepted (0 moved) in 1 retake, 0 rejected

- If a retake starts its paragraph, the lead-in is the last sentence of the nearest earlier paragraph that has a letter or a digit, so a scene break such as `* * *` is passed over. The line names that paragraph, as in `Lead-in (paragraph 1):`. If there's no such paragraph, there's no lead-in.
- A retake that comes straight after another has no lead-in, since no sentence is recorded twice.

## Where sentences end

The rules are tuned for English. When in doubt the program keeps sentences together, as it does where a footnote mark follows the stop. Marks before a paragraph's first letter or digit, such as an opening `“…`, belong to its first sentence.

- **The abbreviations** that it knows are at the top of src/endings.stet. A `_` or `*` before a full stop makes no difference, so `Roe _v_. Wade` stays together.
- **A speech** runs from “ to the next ”, or between straight double marks, paired in order within the paragraph. It's kept whole if its sentence has a word before it, and the paragraph's next word begins with a lowercase letter, as in `She shouted “Stop! Thief!” and ran.` All other speech is divided at its stops, so that long speeches give short retakes.
- **An aside** runs between round or square brackets, which may nest. It's kept whole if its sentence has a word before it, as in `The captain (God help him! He was twenty) went below.`
- **A list number** is one or two digits and a full stop, between spaces or line breaks. It has to open its paragraph, or be `1.` after a colon, or be one higher than the paragraph's last list number. Its own stop never ends a sentence, and a stop just before it ends one if it would before a name. So `1. Heat the oven. 2. Mix the flour.` is two sentences.

These limits can cut a retake or a lead-in short, with no warning:

- An unknown abbreviation before a capital ends a sentence, and so does a stop in a name such as "Yahoo! Japan".
- A `_` or `*` after a stop can hide an initial or an abbreviation, as in `_J._ Smith` and `_i_._e_. Tom`.
- Speech in single marks is divided, as in `She shouted ‘Stop! Thief!’ and ran.` So is the text after a quotation mark or a bracket that's never closed in its paragraph.
- Dashes make no aside, so `The captain—God help him! I never liked him—went below.` is cut at its "!".
- Other lists aren't known, so `Do this. 1. Heat it.` and `**Rules:** 1. Never lie.` are cut after the number.
- A number that happens to be the next is taken for a list's, so `1. He lived at No. 2.` is cut after "No."

## What's proved, and what's tested

`stet prove` proves these for every run that prints its report:

- No cue is lost. Each line of the sheet that isn't blank or a comment belongs to one cue, which is printed in a retake or a rejection, under its line number.
- Each cue is placed by the rules above, with or without `--by-ear`, or is rejected for a reason that's true of it. So one that matches in the paragraph it names is never moved, and nor is one with several matches.
- The search finds every exact match, and only whole words. If the spelling and punctuation are the same, line wrapping and quotation marks never hide one.
- No text in the script is skipped, apart from comments and unseen characters that start a line. No line that could begin a paragraph is joined to the one above.
- A retake has just the sentences that its cues quote from. Retakes are in reading order, and no sentence is in two.
- Lead-ins follow the rules above, always have a letter or a digit, and never change where a cue goes.
- The report shows each retake's sentences and any lead-in, each correction, which cues were moved or placed by ear, and each rejection's reason and candidates.

Those proofs rest on these jobs, which are only tested:

- The program finds where sentences end, without changing what matches. In the proofs, a sentence is whatever it takes for one.
- It reads line endings with CR, paragraph numbers, backslashes and wrapped cues. It tells whether a script has one paragraph to a line, and refuses no good script.
- It ignores capitals and how an accent was typed, knows letters, digits and the rarer spaces and marks, and divides words at a space or an apostrophe.
- It tells partial matches from whole ones. All that's proved is that an exact match is partial if it stops at the mark in the likes of "won't", "1,500", "3.5", "10:30" or "1/2".
- It decides what's the same by ear, which includes every exact match, and divides a quotation at its dots.
- It words, numbers, orders and sums up the report, puts wrapped text on one line, and prints nothing extra.

`stet test --scripts` runs the tests. They compare the whole report with a separate model, on generated scripts and sheets, with and without each option. They also run 3,000 cues against a 3 MB script, which takes about a second. [NOTES.md](NOTES.md) has the rules that must always hold, and the finer points that this page leaves out.
