# Reviews

## 2027-01-06, of d624a7c

I found one bug. In the inputs below, `⏎` is a line break.

### Bug: a `!` or `?` inside an aside cuts the retake short

    Script: [1] The captain (God help him! He was only twenty) went below.
    Sheet:  1 | The captain | x

- **Right answer:** `Read: The captain (God help him! He was only twenty) went below.` SPEC.md asks for "the full sentence to retake", and so does rule 5 in NOTES.md. The limits that README.md gave are for unknown abbreviations and for speech, and this is neither.
- **What it did:** it printed `Read: The captain (God help him!`, with no warning, and exited with 0. The narrator would stop in mid-sentence.
- It breaks rule 11 too. Add ` Nobody slept.` to the paragraph, and run `1 | Nobody slept | x` with `--lead-in`. That gives `Lead-in: He was only twenty) went below.`
- `He went below (why? Nobody knew) and shut the door.` and `The captain—God help him! I never liked him—went below.` are cut in the same way.

### For the owner to decide

README.md or NOTES.md allows each of these, and you've settled several before. I ran them all, and each could hurt a user.

Lead-ins and sentences:
- **A retake straight after another has no lead-in,** though the ticket gives it one. That's the open question in NOTES.md.
- **A lead-in can be several sentences.** A footnote mark hides a stop, so all of `Rome fell.[1] The Goths left.[2] He wept.[3] She sang.` is one lead-in, and `¹` hides a stop too. In `It was May 21st. Anna left. Tom came.`, the lead-in to "Tom came" is both earlier sentences. With "22nd" it's just "Anna left."
- **A lead-in or a retake can be a scrap.** `“Stop! Thief!” she shouted. Tom ran.` gives `Lead-in: Thief!” she shouted.` Retakes stop at `She shouted ‘Stop!` in single marks, as most British books have them, and at `He met the Rt.` before "Hon. Jane Smith".
- **A lead-in can have nothing to say:** a numbered `* * *`, or a `# Chapter 2` directly below a paragraph.
- **Undoing the wrapping can change the text.** `first-⏎and second-class` is printed as `first-and second-class`.

Cues that are accepted at the wrong place, with exit code 0:
- **A partial match in the named paragraph wins, and isn't marked.** With `[1] She won't go.⏎[2] She won the race.`, `1 | She won | x` retakes "She won't go."
- **A stale cue can still move into a longer word or number:** `five men` to "twenty-five men", `happy` to "un-⏎happy", `30 sharp` to "10:30 sharp", `500 sheep` to "1 500 sheep", and Korean `학교` to "대학교에".
- **By ear, a cue can leave the paragraph that the proofer meant.** With `[1] He stopped. Then he ran.⏎[2] When he stopped, he ran a bath.`, `1 | he stopped ... he ran | x` is moved to 2, as its pieces are in two sentences. With a spaced `. . .`, it's moved even if they're in one. `1 | Soren left | x` is moved from "Søren left." to a "Soren left." elsewhere.

Lines that are misread without a warning:
- **An indented cue with no bars is swallowed.** `1|one|x⏎  2 two fell too fast` gives `Fix: x 2 two fell too fast`, and no rejection.
- **A paragraph can be joined to the one above.** With no blank line between, that happens to ` [2]` with one stray space, and to `[3a]` or a second `[3]` below `[3]`. The other way round, the script `[1] See note⏎[7] for more.` has a paragraph 7.

### What else I tried, with no bug found

- 3,000 cues from real prose, wrapped and with their quotation marks changed, against the script wrapped at four widths. No match was hidden, and no cue changed its place.
- 1,500 random scripts of odd Unicode, with 30 cues each, run plainly, by ear, and by ear with lead-ins. Nothing panicked, no cue was lost or doubled, `--by-ear` kept each cue that was accepted in place, and `--lead-in` only added its lines. The only exact matches that weren't matches by ear had a stray accent after `。`, which no real script has.
- Malformed and repeated cues, empty files and paragraphs, a UTF-16 sheet, swapped files, pipes, a link, a folder, a full disk, and the report as a sheet.
- A 4 MB script, in 12,000 paragraphs and in one, with 3,000 stale or dotted cues, and 100,000 copies of one cue. No run took over 5 s.
