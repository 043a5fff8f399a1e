# pickups

Reads an audiobook proofer's pickup sheet against a numbered script, and prints the sentences to record again, in reading order. A stale cue, whose quotation is no longer in the paragraph it names, is moved if exactly one passage matches, and not as part of a longer word or number. Any cue that can't be placed is rejected with its line number, a reason and any candidates.

    stet build
    tmp/main examples/sheet.txt examples/script.txt

That prints [examples/edit-list.txt](examples/edit-list.txt), which includes:

    Retake 3: Paragraph 3, sentence 2
      Read: The bell rang twice, and somewhere to starboard a buoy answered.
      Line 2 (moved from paragraph 2): a buoy answered
        Fix: say "boy", not "boo-ee"

    Rejected line 7: the quotation isn't in paragraph 4, and 2 other passages match
      Cue: 4 | the bell rang twice | page noise
      Paragraph 2, sentence 2: The bell rang twice.
      Paragraph 3, sentence 2: The bell rang twice, and somewhere to starboard a buoy answered.

It exits with 0 if every cue was accepted, 1 if any was rejected, 2 if the command line, a file or the script's format is wrong, and 3 if the output couldn't be written.

## The script

    # A comment goes at the top, or after a blank line.

    [1] The ferry left at dusk. A paragraph
    may wrap anywhere between words.

    [2] Nobody slept.

A paragraph begins with its number in brackets at the start of a line. Numbers must rise, and may skip. Both files are UTF-8.

- If every line that isn't blank or a comment starts with a number in brackets, each such line is a paragraph, with or without blank lines between.
- In any other script, a paragraph runs to a blank line. If a line inside it starts with a number in brackets that's between this paragraph's and the next one's, or any higher number in the last paragraph, the script is refused: add a blank line, or indent the number. Any other such number, or an indented one, is text.

That puts a limit on wrapping. A script whose only wrapping comes just before numbers such as `[7]` is read as one paragraph to a line. Indent the number to keep it as text.

## The sheet

    # paragraph | quotation | correction
    1 | left at dusk | you read "dust"
    2 | Nobody
        slept | too fast

Each cue has those three fields. To continue a cue, indent the next line further than the cue's first, and write `\|` for a bar in the text. Blank lines are skipped, and so are comments, which start with `#` and a space.

A quotation matches whole words within one paragraph, though a hyphen, an apostrophe or other punctuation divides words. Line wrapping, quotation marks, dashes and capitals make no difference, but accents and other punctuation do. Cues in the same sentence share one retake, and a quotation that runs across sentences joins them into one.

A match is partial if it starts or ends at an apostrophe between two letters, as "She won" does in "She won't", or at a comma, full stop, colon or slash between two digits, as "500 men" does in "1,500 men", "30 sharp" in "10:30 sharp" and "2 cup" in "1/2 cup". A stale cue whose only match is partial is rejected, with that passage as its candidate. Otherwise a partial match counts like any other, so "Niamh" is accepted where its own paragraph has "Niamh's".

A match that stops at a hyphen, wrapped or not, isn't partial, since a hyphen that wrapping put in can't be told from the one in "well-known". So a stale "happy" can be moved to "un-" and "happy" on two lines.

## Cues quoted by ear

    tmp/main --by-ear examples/sheet.txt examples/script.txt

Use `--by-ear` when the proofer typed what they heard, and didn't copy from the script. Without it, `Dr Okonkwo` and `I dont think` are rejected, and `yes sir` can be moved away from a paragraph that has "Yes, sir". Leave it out if quotations were pasted, and punctuation should tell passages apart.

A match by ear is like the exact match above, except that in both texts:

- Apostrophes and `. , ; : ! ? … ( ) _ *` count no more than double quotation marks. Inside a word they may or may not divide it, so `dont` matches "don't", `USA` "U.S.A." and `1500` "1,500".
- A full stop between two digits counts as a space, so `35` isn't "3.5".
- Accents on the letters a to z don't count.

Other symbols and spelling still count. The match runs from its first word to its last, and is partial by the same rule. A quotation with nothing but those marks is only matched exactly.

The stroke in ø, ł or đ is spelling, and not an accent, so `Soren` doesn't match "Søren".

A cue is placed by the first of these steps that finds anything:

1. Exact matches in the named paragraph.
2. Matches by ear in the named paragraph.
3. Words left out. If `...` or `…` divides the quotation into two or more pieces with words, each sentence of the named paragraph that holds them all, by ear, in order and without overlap, is one match.
4. The cue is stale. Every match by ear in the script is a candidate, exact or not, and dots stand for no words. The cue is moved if there's just one, and that isn't partial.

A spaced `. . .` stands for no words, so write `...` or `…` where you leave some out.

In the first three steps, a cue whose matches need different retakes is rejected. One that's accepted without an exact match is marked, so that you can check it, and the summary counts those. When nothing matches, the named paragraph is shown, if it has text.

      Line 2 (by ear): Dr Okonkwo
      Line 5 (moved from paragraph 1, by ear): the cafe was shut

    Rejected line 3: the quotation isn't in paragraph 2, and no other passage matches
      Cue: 2 | he went bellow | popped
      Paragraph 2 reads: The glass had fallen. He went below.

## Lead-ins

    tmp/main --lead-in examples/sheet.txt examples/script.txt

A sentence that's recorded cold rarely matches the tone and pace around it. With `--lead-in`, a retake also gives the sentence just before its first, for the narrator to record as a run-up. That also gives the editor a choice of where to cut. It works with or without `--by-ear`.

    Retake 3: Paragraph 3, sentence 2
      Lead-in: By midnight the fog had closed in.
      Read: The bell rang twice, and somewhere to starboard a buoy answered.

- Where a retake starts its paragraph, the lead-in is the last sentence of the nearest earlier paragraph that has a letter or a digit, so a scene break such as `* * *` is passed over. The line names that paragraph: `Lead-in (paragraph 1): …`
- A retake that has no letter or digit before it in the script has no lead-in.
- Nor has one that comes straight after another retake, since no sentence is recorded twice. The narrator runs on from the retake above, even if that has only marks.

## What's proved, and what's tested

These are proved for every run that prints its report. They rest on some steps that are only tested, which are listed below.

- **No cue is lost.** Each line of the sheet that isn't blank or a comment belongs to one cue, and each cue ends up in one retake or one rejection. The printed report names it by its line number.
- **A cue is rejected only for a reason that's true of it,** and a well-formed one that the rules can place is accepted.
- **A cue whose quotation is in the paragraph it names is never moved,** even if that match is partial.
- **Without `--by-ear`, a stale cue is moved if just one passage in the script matches, and that match isn't partial.** Otherwise it's rejected, with all the matches as its candidates.
- **With `--by-ear`, each cue is placed by the first of the four steps that finds anything.**
  - One that fits the paragraph it names, by any of the first three steps, is never moved.
  - A stale one is moved only if just one passage matches by ear. A quotation that's nothing but marks is placed as it is without the option.
  - One that's accepted in its own paragraph without the option goes to the same place with it.
  - An accepted cue is marked "by ear" if it has no exact match in the paragraph where it's placed, and not otherwise.
- **The search finds every match.** None starts or ends between two letters, except in writing such as Chinese or Korean, where a line may wrap anywhere. One that stops at the mark inside a word like "won't", or a number like "1,500", "3.5", "10:30" or "1/2", is partial.
- **Line wrapping and quotation marks never hide an exact match** within a paragraph. If the words and punctuation are the same, it doesn't matter what spaces, line breaks, quotation marks, hyphens and dashes come between them. A word may also have double quotation marks inside it, or wrap after a hyphen. A single mark between two letters is spelling, so "we'll" isn't "well", and un‘real’ isn't "unreal".
- **No text in the script is skipped,** apart from comments and unseen characters that start a line. Each paragraph is one line, or else each runs to a blank line.
- **No line that could begin a paragraph is joined to the one above.** That means a line that starts, with no indent, with a number in brackets that a paragraph could have there.
- **A retake has the sentences that its cues quote from,** and no others. Retakes are sorted into reading order, and no sentence is in two.
- **A lead-in is the one sentence just before its retake,** passing over paragraphs with no letter or digit. It's never a sentence of another retake. With `--lead-in`, it's only left out if there's no such sentence, or straight after another retake.
- **A lead-in always has a letter or a digit.**
- **`--lead-in` never changes where a cue goes, or whether it's accepted.**
- **The report shows** each retake's paragraph number, sentences and any lead-in, each correction, which cues were moved or placed by ear, and each rejection's reason and candidates.

These steps are only tested:

- **Finding where sentences end.** In the rules above, a sentence is whatever the program takes for one. That can be part of a real sentence, or several, as the end of this page explains. It's also only tested that dividing a paragraph into sentences doesn't change its matches.
- **Reading the files.** That covers Windows and old Mac line endings, paragraph numbers, the fields of a cue that has a backslash, and joining a wrapped cue's lines. It also covers telling whether a script has one paragraph to a line, and that a good script isn't refused. A line with no bars that's indented past the cue above is always taken as more of that cue, even if it was meant as a new one.
- **Comparing characters.** That covers ignoring capitals and how an accent was typed, and telling which characters are letters, digits, or less common spaces and quotation marks. It also covers keeping words apart at a space or an apostrophe, so that "a part" doesn't match "apart".
- **Which other matches are partial.** Those with digits other than 0 to 9, wide marks, a typeset fraction's slash, or an accent or an unseen character beside the mark should be, and a whole match shouldn't.
- **What counts as the same by ear.** That covers which marks and accents are ignored, dividing a quotation at its dots, whether a match by ear is partial, and that every exact match is also one by ear.
- **Laying out the report.** That covers its wording, its summary, the numbers of retakes and sentences, and putting wrapped text on one line without losing any. It also covers printing everything in order, and nothing extra, such as a retake twice or a lead-in without `--lead-in`.

The tests compare the whole report with a separate model, on generated scripts and sheets that include malformed cues, with and without `--by-ear`. They do the same for `--lead-in`, on cues that have all three fields. They also run 3,000 cues against a 3 MB script, wrapped, with one paragraph to a line, by ear, and with lead-ins, and each run takes about a second. No rule is left to a check at run time.

Sentence ends are a judgment, tuned for English. When in doubt the program keeps sentences together, as it does where a footnote mark follows the stop. But an abbreviation that it doesn't know, followed by a capital, ends a sentence early. The ones it knows are at the top of src/endings.stet. A `_` or `*` between a word and its full stop makes no difference, so `Roe _v_. Wade` stays together, but one after a stop can hide an initial or an abbreviation, as in `_J._ Smith` and `_i_._e_. Tom`. A name with a stop in it, such as "Yahoo! Japan", ends a sentence early too. Marks before a paragraph's first letter or digit, such as an opening `“…`, belong to its first sentence.

A speech runs from “ to the next ”, or between straight double marks, paired in order within the paragraph. No stop inside it ends a sentence if that sentence has a word before the opening mark, and the first word after the closing mark, in the same paragraph, begins with a lowercase letter. So `She shouted “Stop! Thief!” and ran.` is one sentence. All other speech is divided at its stops, so that long speeches give short retakes. That includes speech in single marks, and speech that's never closed, so a retake from `She shouted ‘Stop! Thief!’ and ran.` is cut short.

An aside runs between a pair of round or square brackets, and pairs may nest. No stop inside it ends a sentence that has a word before the opening bracket, so `The captain (God help him! He was only twenty) went below.` is one sentence. A stop that ends the outermost aside may still end the sentence, after the bracket. An aside that opens its sentence is divided at its stops, and so is the text after a bracket that's never closed in its paragraph. Dashes make no aside, since a pair can't be told from two single ones, so a retake from `The captain—God help him! I never liked him—went below.` is cut short.

A list number is one or two digits and a full stop, between spaces or line breaks, that opens its paragraph, or is `1.` after a colon, or is one higher than the last list number in its paragraph. Its own stop never ends a sentence, and a stop just before it ends one if it would before a name. So `1. Heat the oven. 2. Mix the flour.` is two sentences, and `He had two rules: 1. Never lie, and 2. Never run.` is one. Other lists aren't known: in `Do this. 1. Heat it. 2. Mix it.`, each number goes with the sentence before it, and `**Rules:** 1. Never lie.` is cut after its number. And a number that only happens to be the next is taken for a list's, so `1. He lived at No. 2.` is cut after "No."
