/* What the critic writes. His sentence has room for two lines, so that it moves no button. */
.summing-up { min-height: 2.5em; font-weight: 700; line-height: 1.25; }
