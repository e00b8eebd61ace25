// How much one account may add in a day. Anyone can join, and what they add is saved for good, is
// sent to others with the board or a list of stays, and is often mailed.
