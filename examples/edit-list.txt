Retake 1: Paragraph 1, sentence 2
  Read: Mrs. Quayle stood at the rail, counting the well-worn steps of the quay as they slid away.
  Line 5: counting the well-worn steps
    Fix: you read "well-known"
  Line 3: steps of the quay
    Fix: say "key"

Retake 2: Paragraph 2, sentence 1
  Read: “Don’t look back,” said Niamh.
  Line 4: "Don't look back," said Niamh
    Fix: say "Neev"

Retake 3: Paragraph 3, sentence 2
  Read: The bell rang twice, and somewhere to starboard a buoy answered.
  Line 2 (moved from paragraph 2): a buoy answered
    Fix: say "boy", not "boo-ee"

Rejected line 7: the quotation isn't in paragraph 4, and 2 other passages match
  Cue: 4 | the bell rang twice | page noise
  Paragraph 2, sentence 2: The bell rang twice.
  Paragraph 3, sentence 2: The bell rang twice, and somewhere to starboard a buoy answered.

Rejected line 8: expected PARAGRAPH | QUOTATION | CORRECTION (indent a line to continue a cue)
  Cue: 4 Nobody slept, too fast

6 cues: 4 accepted (1 moved) in 3 retakes, 2 rejected
