# The Night Ferry, second draft

[1] The ferry left at dusk. Mrs. Quayle stood at the rail, counting the well-
worn steps of the quay as they slid away.

[2] “Don’t look back,” said Niamh. The bell rang twice.

[3] By midnight the fog had closed in. The bell rang twice, and somewhere
to starboard a buoy answered.

[4] Nobody slept.
