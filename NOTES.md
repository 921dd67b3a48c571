# Notes

## Open questions about the spec
- **"Can always resume", but "missing log is refused".** The two clash if the source trims its log
  while a copy is half-rewound. Resuming wins: the copy finds the pages that it needs by their
  checksums. A copy that hasn't begun to be rewound is refused.
- **Does "identical" include old log?** Here it means the same pages, byte for byte, and the same
  history. Each copy keeps as much of the log from before they parted as it had, since sending it
  would waste the link. If neither has been trimmed, all their files are the same.

## Rules that must always hold
1. Nothing on my copy is overwritten until every stranded change is safely in the export, and no
   earlier export is ever replaced.
2. A half-rewound copy never opens, so nobody reads or edits a mix of two databases.
3. However a rewind is interrupted, running it again finishes it.
4. A rewound copy is identical to its source, and the source is left as it was.
5. Copies with no shared history, or with log missing since they parted, are refused untouched.
6. Only pages that one of the copies changed cross the link, and the report counts every byte sent.
