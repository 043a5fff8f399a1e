# paragraph | quotation | correction
2 | a buoy answered | say "boy", not "boo-ee"
1 | steps of the quay | say "key"
2 | "Don't look back," said Niamh | say "Neev"
1 | counting the well-worn
    steps | you read "well-known"
4 | the bell rang twice | page noise
4 Nobody slept, too fast
