# Reviews

The four bugs below have been fixed, and so have moves into a time and lead-ins of `* * *`. The owner has settled that all the rest stays as built.

## 2027-01-06, of d624a7c

I found one bug. In the inputs below, `⏎` is a line break.

### Bug: a `!` or `?` inside an aside cuts the retake short

    Script: [1] The captain (God help him! He was only twenty) went below.
    Sheet:  1 | The captain | x

- **Right answer:** `Read: The captain (God help him! He was only twenty) went below.` SPEC.md asks for "the full sentence to retake", and so does rule 5 in NOTES.md. The limits that README.md gave are for unknown abbreviations and for speech, and this is neither.
- **What it did:** it printed `Read: The captain (God help him!`, with no warning, and exited with 0. The narrator would stop in mid-sentence.
- It breaks rule 11 too. Add ` Nobody slept.` to the paragraph, and run `1 | Nobody slept | x` with `--lead-in`. That gives `Lead-in: He was only twenty) went below.`
- `He went below (why? Nobody knew) and shut the door.` and `The captain—God help him! I never liked him—went below.` are cut in the same way.

### For the owner to decide

README.md or NOTES.md allows each of these, and you've settled several before. I ran them all, and each could hurt a user.

Lead-ins and sentences:
- **A retake straight after another has no lead-in,** though the ticket gives it one. That's the open question in NOTES.md.
- **A lead-in can be several sentences.** A footnote mark hides a stop, so all of `Rome fell.[1] The Goths left.[2] He wept.[3] She sang.` is one lead-in, and `¹` hides a stop too. In `It was May 21st. Anna left. Tom came.`, the lead-in to "Tom came" is both earlier sentences. With "22nd" it's just "Anna left."
- **A lead-in or a retake can be a scrap.** `“Stop! Thief!” she shouted. Tom ran.` gives `Lead-in: Thief!” she shouted.` Retakes stop at `She shouted ‘Stop!` in single marks, as most British books have them, and at `He met the Rt.` before "Hon. Jane Smith".
- **A lead-in can have nothing to say:** a numbered `* * *`, or a `# Chapter 2` directly below a paragraph.
- **Undoing the wrapping can change the text.** `first-⏎and second-class` is printed as `first-and second-class`.

Cues that are accepted at the wrong place, with exit code 0:
- **A partial match in the named paragraph wins, and isn't marked.** With `[1] She won't go.⏎[2] She won the race.`, `1 | She won | x` retakes "She won't go."
- **A stale cue can still move into a longer word or number:** `five men` to "twenty-five men", `happy` to "un-⏎happy", `30 sharp` to "10:30 sharp", `500 sheep` to "1 500 sheep", and Korean `학교` to "대학교에".
- **By ear, a cue can leave the paragraph that the proofer meant.** With `[1] He stopped. Then he ran.⏎[2] When he stopped, he ran a bath.`, `1 | he stopped ... he ran | x` is moved to 2, as its pieces are in two sentences. With a spaced `. . .`, it's moved even if they're in one. `1 | Soren left | x` is moved from "Søren left." to a "Soren left." elsewhere.

Lines that are misread without a warning:
- **An indented cue with no bars is swallowed.** `1|one|x⏎  2 two fell too fast` gives `Fix: x 2 two fell too fast`, and no rejection.
- **A paragraph can be joined to the one above.** With no blank line between, that happens to ` [2]` with one stray space, and to `[3a]` or a second `[3]` below `[3]`. The other way round, the script `[1] See note⏎[7] for more.` has a paragraph 7.

### What else I tried, with no bug found

- 3,000 cues from real prose, wrapped and with their quotation marks changed, against the script wrapped at four widths. No match was hidden, and no cue changed its place.
- 1,500 random scripts of odd Unicode, with 30 cues each, run plainly, by ear, and by ear with lead-ins. Nothing panicked, no cue was lost or doubled, `--by-ear` kept each cue that was accepted in place, and `--lead-in` only added its lines. The only exact matches that weren't matches by ear had a stray accent after `。`, which no real script has.
- Malformed and repeated cues, empty files and paragraphs, a UTF-16 sheet, swapped files, pipes, a link, a folder, a full disk, and the report as a sheet.
- A 4 MB script, in 12,000 paragraphs and in one, with 3,000 stale or dotted cues, and 100,000 copies of one cue. No run took over 5 s.

## 2027-01-06, a second review, of 2383ba0

I found three more bugs, all in where sentences end. Each time the program gave no warning, and exited with 0. The bug above is still open, and a full stop shows it too: `She left (it was late. Nobody cared) and slept.`

### Bug 1: a paragraph's opening ellipsis is given as the lead-in

    Script: [1] Nobody slept.⏎[2] “… And then he left,” she said.
    Sheet:  2 | he left | x
    Option: --lead-in

- **Right answer:** sentence 1, with `Lead-in (paragraph 1): Nobody slept.` and `Read: “… And then he left,” she said.` The retake starts its paragraph, so the ticket and rule 11 give it the last sentence of the one before. With "… and then" or "… Tom left", it gets that lead-in.
- **What it did:** it printed `sentence 2`, `Lead-in: “…` and `Read: And then he left,” she said.` The narrator has nothing to say as a run-up. `...` and `. . .` do the same.

### Bug 2: a known abbreviation in italics cuts the retake short

    Script: [1] She cited Roe _v_. Wade twice. Nobody spoke.
    Sheet:  1 | She cited | x

- **Right answer:** `Read: She cited Roe _v_. Wade twice.` SPEC.md and rule 5 ask for the full sentence. README.md only excuses an abbreviation that the program doesn't know, and it reads both `v.` and `_v._` rightly.
- **What it did:** it printed `Read: She cited Roe _v_.` The lead-in to "Nobody spoke" is `Wade twice.` `_Mr_. Darcy`, `*Dr*. Hale` and `_H.M.S_. Beagle` are cut in the same way.

### Bug 3: a list's numbers go with the wrong sentence

    Script: [1] Do this.⏎[2] 1. Heat the oven. 2. Mix the flour.
    Sheet:  2 | Heat the oven | x
    Option: --lead-in

- **Right answer:** `Lead-in (paragraph 1): Do this.` and `Read: 1. Heat the oven.` "2." is no part of that sentence, and "1." isn't the whole sentence that rule 11 asks for.
- **What it did:** it printed `Lead-in: 1.` and `Read: Heat the oven. 2.` A list inside a sentence cuts it short, against rule 5: in `He had two rules: 1. Never lie, and 2. Never run.`, the retake for "two rules" is `He had two rules: 1.`

### For the owner to decide

These aren't in the list above. I ran them all, and each could hurt a user.

- **A name can end a retake early.** Retakes stop at `She joined Yahoo!` before "Japan", `At 10 a.m.` before "Her Majesty arrived", and `She met William A.` before "“The Fridge” Perry". Only the meaning tells these from real ends, so I don't count them as bugs, but README.md's limits leave them out.
- **One inch mark undoes the rule for speech.** The retake from `She was 5'2" and shouted "Stop! Thief!" and ran.` ends at `"Stop!`
- **Wrapping can hide a sentence's end, and so decide whether a cue is accepted.** With `[1] The boy was chosen. The boy wept.`, `1 | the boy | x` is rejected as repeated. With `cho-⏎sen`, it's accepted, and both are retaken as "sentence 1". `proto-⏎col.` and `Henry V.` hide an end too.
- **A stale cue can move to a different number or word, with exit code 0:** `23 men` to "2-3 men", `was 5 outside` to "was -5 outside", `5 inch` to ".5 inch", and `will resign` to "will re-sign". By ear, `shell` moves to "She'll", `us` to "U.S.", and `35 km` to "3,5 km".
- **Some typed marks hide a match.** `<<Halt>>` and `,,Halt"` don't match „Halt“, and `צה"ל` doesn't match צה״ל. By ear, `It was [...] evening` is rejected where `It was (...) evening` is accepted.
- **A cue written `# 2 | Two fell | x` vanishes as a comment,** with exit code 0.
- **Paragraphs with only a page break or a Unicode separator between them are joined.** With U+2029, U+2028, U+0085, a vertical tab or a form feed before `[2]`, a cue for paragraph 2 is moved to 1, with `Read: One fell. [2] Two fell.`

### What else I tried, with no bug found

- The command line: options repeated, misspelt or after the files, `-`, `--`, too few and too many files, one file as both, and file names that have `*` or aren't UTF-8.
- The sheet: numbers such as `1_000`, `0x10` and `[1]`, a table's outer bars, backslashes before a bar, and a blank line or a comment inside a wrapped cue.
- Size, by ear with lead-ins: 200,000 paragraphs with 10,000 cues, a lead-in across 200,000 empty paragraphs, a quotation wrapped over 140,000 lines, and paragraphs of 200,000 dots, initials, dashes, unclosed speeches or Chinese sentences. No run took over 5 s. The heaviest was 300 stale cues for "the" in a 1.4 MB script, which printed 331 MB of candidates and used 1 GB of memory.
