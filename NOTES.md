# Notes

## Open questions
None.

## Rules that must always hold
1. No cue is lost. Each one, however malformed, is in the edit list or is rejected with its line number and a reason, and never both.
2. A cue whose quotation is still in the paragraph it names is never moved.
3. A stale cue is moved only when exactly one passage matches, and never to a partial match, including part of a time or a fraction. If several match, it's rejected and I see them all.
4. Line wrapping and quotation marks never hide a match, except that a script whose only wrapping comes just before numbers in brackets is read as one paragraph to a line.
5. A retake shows the whole of every sentence that its cues quote from.
6. The edit list is in reading order, and the narrator never records a sentence twice. So a retake straight after another has no lead-in.
7. A line that could begin a paragraph is never silently joined to the one above.
8. With `--by-ear`, a cue that fits the paragraph it names, even only by ear, is never moved.
9. With `--by-ear`, a stale cue is moved only if exactly one passage matches by ear.
10. `--by-ear` never changes where a cue goes that's accepted in its own paragraph without it.
11. A lead-in is always the whole sentence that comes just before its retake in the script, passing over paragraphs with no letter or digit.
12. `--lead-in` never changes where a cue goes, or whether it's accepted.
13. A retake or lead-in never starts or stops inside a bracketed aside in the middle of a sentence.
14. A lead-in always has a letter or a digit.

## Other rules
- A quotation that's repeated in different sentences of its own paragraph is rejected, with its candidates. If every appearance needs the same retake, it's accepted.
- Capitals and dashes don't count in matching.
- A single mark between two letters is spelling, whatever its shape, even in un‘real’. So "dont" only matches "don't" by ear, as "unreal" does un‘real’, and rule 4 doesn't cover them.
- A word can't wrap without a hyphen: "le" and "ft" on two lines don't match "left".
- A line with no bars that's indented past its cue continues it, even if it starts with a number. So does text after a line separator such as U+2028.
- A cue that names a paragraph which the script doesn't have is stale, like any other.
- In telling whether a match is partial, accents and unseen characters are passed over, and wide digits and marks count, as does the fraction slash U+2044. A digit isn't a letter, so "1990" is whole in "1990's". A single mark between two characters of a script such as Chinese is a quotation mark.
- A match that stops at a hyphen, wrapped or not, isn't partial.
- Two matches in one sentence are two passages, so a stale cue that has them is rejected.
- A line that starts with `# ` directly below a paragraph's line is text, so a script that has one isn't read as one paragraph to a line.
- A line break counts as a space, except after a hyphen, a soft hyphen or a zero-width space, and in scripts such as Chinese that wrap anywhere. There each character counts as a word, and so does each wide digit or letter.
- A hyphen inside a word may or may not divide it, since wrapping could have put it there. So "well-known" matches both "well known" and "wellknown".
- The same goes for a hyphen with quotation marks beside it, and for a quotation mark inside a word. So un“real” matches both "un real" and "unreal".
- An indented line that holds two bars, or one bar that isn't its cue's second, starts a new cue. So does one that doesn't begin with the same spaces or tabs as the cue above, and then more.
- Byte order marks, page breaks and other unseen characters at the start of a line are ignored, in both files.
- Lines end at LF, CR LF or CR. Other line separators, such as U+2028, count as spaces, and a line with text after one is never a comment.
- A cue that isn't UTF-8, or has an empty quotation or correction, is rejected alone. A fault in the script stops the run with no list, because text that was skipped could hold a second match.
- Every “ opens a speech, even inside another, and curly and straight marks are paired separately. A number counts as a word before or after a speech.
- Round and square brackets are paired separately, and their wide forms count. A number, even a list's, counts as a word before an aside.
- A list number has the digits 0 to 9, and `01.` is the same as `1.` Only spaces may come between it and the start of its paragraph, its colon, or the sentence that it follows. A paragraph's start and end count as line breaks.
- A retake lists its cues in the order of their places in the script, and then of the sheet. An exact match's place is that of its first word or punctuation mark, and any other's is that of its first word. Duplicate and conflicting cues are all kept, for the editor to settle.
- Rejections follow the retakes, in the sheet's order.
- Control characters and direction marks in either file are printed as U+FFFD.
- By ear, a symbol that still counts, such as `&` or `$`, is a word, so a piece between dots that has only that isn't dropped. Wide marks such as `，` and `。` are such symbols.
- By ear, a full stop is between two digits wherever it would make a match partial: they may be digits of any script, and unseen characters are passed over.
- By ear, a stray accent on one of the marks that don't count, or at the start of a sentence or a quotation, doesn't count either.
- A quotation with nothing but the marks that don't count by ear is placed just as it is without `--by-ear`, so it can be moved to its only exact match.
- When a stale cue has several matches by ear, each candidate runs from its first word to its last, even one that's exact.
- By ear, the stroke in ø, ł or đ is spelling, since only what Unicode can take off a letter from a to z is an accent.
- By ear, a spaced `. . .` stands for no words. Its dots are only marks.
- A quotation mark such as ʼ, or an unseen character, doesn't count as a lead-in's letter, even if Unicode calls it one.
