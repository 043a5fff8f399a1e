# Notes

## Rules that must always hold
1. No cue is lost. Each one, however malformed, is in the edit list or is rejected with its line number and a reason, and never both.
2. A cue whose quotation is in the paragraph it names is never moved. With `--by-ear`, that includes one that only fits there by ear.
3. A stale cue is moved only when exactly one passage matches, and never to a partial match. If several match, it's rejected and they're all shown. With `--by-ear`, every match by ear counts.
4. Line wrapping and quotation marks never hide a match, except that a script whose only wrapping comes just before numbers in brackets is read as one paragraph to a line.
5. A line that could begin a paragraph is never silently joined to the one above.
6. A retake shows the whole of every sentence that its cues quote from. Neither it nor a lead-in starts or stops inside a bracketed aside in the middle of a sentence.
7. The edit list is in reading order, and the narrator never records a sentence twice. So a retake straight after another has no lead-in.
8. A lead-in always has a letter or a digit. It's the whole sentence just before its retake, passing over paragraphs that have neither.
9. `--lead-in` never changes where a cue goes, or whether it's accepted. Nor does `--by-ear`, for a cue that's accepted in its own paragraph without it.

## Other rules
These are the ones that neither SPEC.md nor README.md gives.

### Reading the files
- Lines end at LF, CR LF or CR. Other line separators, such as U+2028, count as spaces, and a line with text after one is never a comment.
- Byte order marks, page breaks and other unseen characters at the start of a line are ignored, in both files.
- A line that starts with `# ` directly below a paragraph's line is text, so a script that has one isn't read as one paragraph to a line.
- An indented line that holds two bars, or one bar that isn't its cue's second, starts a new cue. So does one that doesn't begin with the same spaces or tabs as the cue above, and then more.
- A cue that isn't UTF-8, or has an empty quotation or correction, is rejected alone. A fault in the script stops the run with no list, because text that was skipped could hold a second match.

### Matching
- Two matches in one sentence are two passages, so a stale cue that has them is rejected.
- A line break counts as a space, so "le" and "ft" on two lines don't match "left". The exceptions are after a hyphen, a soft hyphen or a zero-width space, and in writing such as Chinese that wraps anywhere. Each wide digit or letter is a word by itself, as a Chinese character is.
- A hyphen inside a word, with any quotation marks beside it, may or may not divide the word. So may a double quotation mark. "well-known" matches both "well known" and "wellknown", and un“real” both "un real" and "unreal". Rule 4 doesn't cover a single mark between two letters, whatever its shape, since that's spelling.
- In telling whether a match is partial, accents and unseen characters are passed over, and wide digits and marks count, as does the fraction slash U+2044. A digit isn't a letter, so "1990" is whole in "1990's". A single mark between two characters of writing such as Chinese is a quotation mark.

### Matching by ear
- A symbol that still counts, such as `&` or `$`, is a word, so a piece between dots that has only that isn't dropped. Wide marks such as `，` and `。` are such symbols.
- A full stop is between two digits wherever it would make a match partial: they may be digits of any kind, and unseen characters are passed over.
- A stray accent on one of the marks that don't count, or at the start of a sentence or a quotation, doesn't count either.
- When a stale cue has several matches, each candidate runs from its first word to its last, even one that's exact.

### Sentences
- Every “ opens a speech, even inside another, and curly and straight marks are paired separately. A number counts as a word before or after a speech.
- Round and square brackets are paired separately, and their wide forms count. A number, even a list's, counts as a word before an aside. A stop that ends the outermost aside may still end the sentence, after the bracket.
- A list number has the digits 0 to 9, and `01.` is the same as `1.` Only spaces may come between it and the start of its paragraph, its colon, or the sentence that it follows. A paragraph's start and end count as line breaks.
- A quotation mark such as ʼ, or an unseen character, doesn't count as a lead-in's letter, even if Unicode calls it one.

### The report
- A retake lists its cues in the order of their places in the script, and then of the sheet. An exact match's place is that of its first word or punctuation mark, and any other's is that of its first word. Duplicate and conflicting cues are all kept, for the editor to settle.
- A retake that comes straight after another has no lead-in, even if that other has only marks.
- Rejections follow the retakes, in the sheet's order.
- Control characters and direction marks in either file are printed as U+FFFD.
