# Notes

## Open questions about the spec
- **"Can always resume", but "missing log is refused".** The two clash if the source trims its log
  while a copy is half-rewound. Resuming wins: the copy finds the pages that it needs by their
  checksums. A copy that hasn't begun to be rewound is refused.
- **"Can always resume", but not before the export.** If a half-rewound copy's log is damaged, and
  it's resumed from a source that lacks some of its records, they may be unreadable. Then the export
  wins, and the run is refused. It still resumes from the source that it began with. A copy whose
  control file is gone or damaged can't resume, since nothing then says what was exported.
- **Does "identical" include old log?** Here it means the same pages, byte for byte, and the same
  history. Each copy keeps as much of the log from before they parted as it had, since sending it
  would waste the link. If neither has been trimmed, all their files are the same.

## Rules that must always hold
1. Nothing on my copy is overwritten until every stranded change is safely in the export, and no
   earlier export is ever replaced.
2. A half-rewound copy never opens, so nobody reads or edits a mix of two databases.
3. However a rewind is interrupted, running it again finishes it.
4. A rewound copy is identical to its source, and the source is left as it was.
5. Copies with no shared history, or with log missing since they parted, are refused untouched.
6. Only pages that one of the copies changed cross the link, and the report counts every byte sent.

## Other rules
- Any copy accepts edits. Promoting a standby is just starting to edit it.
- The same change, made separately on both copies, isn't shared, so it's exported too.
- A log may be trimmed up to the last shared record, but not past it.
- With nothing stranded, no export file is written. An export can't go inside either copy. If its
  file exists with other contents, the rewind is refused.
- The export is for a spreadsheet, so a cell that one would run or convert starts with `'`.
- A rewind can resume from a source that has moved on, or from another copy of the same database. If
  that strands more changes, they need a new export file.
- If the logs no longer meet on resuming, the copy takes the source's log in place of its own. Its
  own is exported whole unless it ends before the source's starts, or its file is gone or cut short.
  Then its records are taken to be safe, since the source that it began with had them.
- Log that was fetched and then damaged is fetched again, and reported. If the source has trimmed
  it, the copy takes the source's log in place of its own.
- The one exception to rule 6 is a page that's damaged, or isn't what the log says. It's fetched
  too, and reported. So are pages that are lost because their file is gone or cut short. A source
  with such a page is refused.
- A copy that an older build left half-rewound can be resumed, but an older build can't resume one
  of this build's.
- A link that keeps dropping still makes progress if each try carries one page and the opening
  questions. Those include a list of the changed pages, or of all checksums if those are needed.
- The bytes reported are this run's, in both directions, and include the source's newer log. A full
  copy is the source's pages and all the log that it has kept.
- A command never waits for another. It exits with 3 if a copy is in use.
- A key has no spaces and at most 255 bytes, and a value has 1 to 1,000, so that rows fit in pages.
  Both are UTF-8 with no ASCII control characters. Deleting a missing row refuses the whole edit.
- An edit that fails with a disk error may still have been made, but never in part.
- `create` and `clone` need a new or empty folder. If one is interrupted, delete what it left.
