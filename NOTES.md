# Notes

## Open questions about the spec
None.

## Rules that must always hold
1. Nothing on my copy is overwritten until every stranded change is safely in an export, and no
   earlier export is ever replaced. That holds however often a rewind is interrupted, and whichever
   source it resumes from. No copy is trusted to have had my changes because it sits where my source
   did.
2. A half-rewound copy never opens, so nobody reads or edits a mix of two databases.
3. However a rewind is interrupted, running it again from its own undamaged source finishes it,
   whatever has happened to the copy's log.
4. A rewound copy is identical to its source: it has the same pages, byte for byte, and the same
   history. It keeps its own id, and as much of the log from before they parted as it had.
5. Copies with no shared history, or with log missing since they parted, are refused.
6. Only pages that one of the copies changed cross the link, except for a page that's damaged or
   lost, or that on a half-rewound copy isn't what the log says. Those are fetched too, and
   reported. The report counts every byte sent.
7. No rewind changes its source, and a refused one changes neither copy. One that's refused for its
   size writes no export either.
8. A rewind that's within its limit prints, exports and sends just what it would without one.
9. A review changes nothing. A replay changes only rows marked `take`, and never overwrites or
   deletes a value other than the sheet's `now`.
10. A replay makes all its changes or none, and running it again straight after it succeeds changes
    nothing.
11. If the source has changed nothing since the fork, then a rewind, a review and a replay of the
    untouched sheet give back exactly the rows that my copy had.
12. No command writes to a copy that it didn't open.
13. No edit, replay or trim changes a copy whose pages are all intact but aren't its log's.

## Other rules
### Copies and edits
- Any copy accepts edits. Promoting a standby is just starting to edit it.
- A key has no spaces and at most 255 bytes, and a value has 1 to 1,000, so that rows fit in pages.
  Both are UTF-8 with no ASCII control characters. Deleting a missing row refuses the whole edit.
- An edit that fails with a disk error may still have been made, but never in part.
- `create` and `clone` need a new or empty folder. If one is interrupted, delete what it left.
- A copy's folder may be a symbolic link, but its three files may not.
- Each `create` and `clone` makes a new copy, which stays that copy when it's edited, trimmed,
  rewound, moved or renamed.
- A command never waits for another. It finishes on a copy that's moved once it's open. It exits
  with 3 if it finds that the copy has been deleted, or that something else has replaced or touched
  its control file.
- If only the report can't be printed, the exit code is 101, or 141 for a closed pipe.

### Rewinding
- The same change, made separately on both copies, isn't shared, so it's exported too.
- A log may be trimmed up to the last shared record, and no further.
- With nothing stranded, no export file is written. An export can't go inside either copy. If one
  is needed and its file exists with other contents, the rewind is refused.
- A folder that's duplicated by hand can be rewound from its original, like any other copy, unless
  they share their files by hard links.
- The bytes reported are this run's, in both directions, and include the source's newer log. A full
  copy is the source's pages and all the log that it has kept.
- `--max-pages` is only digits, as many as you like, and isn't remembered. What counts is the number
  that `compare` gives. A rewind that's over it prints what `compare` does, and is refused after
  anything that `compare` would refuse, and before the export's file is looked at.
- A run that's interrupted before the copy is half-rewound hasn't begun, even if it has saved its
  export. So the next run is held to its `--max-pages`.

### Resuming
- A rewind can resume from a source that has moved on, or from another copy of the same database. If
  that strands more changes, they need a new export file.
- On an unchanged source, an interruption alone never adds to the pages needed. While a lost log is
  being fetched again, a source that has moved on adds the pages that it has changed since the last
  try, or else those whose checksums differ. The report's counts of changes go by the log, so they
  may then name pages that aren't needed.
- If the logs no longer meet, the copy finds the pages that it needs by their checksums, and takes
  the source's log in place of its own. Its own is exported whole, as changes that may be stranded.
  That's skipped if the source is the same one, or a backup of it, and the log ends before the
  source's starts or is gone or cut short.
- A copy also resumes by checksums from its own source if damage to its log hides the fork, or a
  record that the source has dropped. The dropped records that can be read are exported, as changes
  that may be stranded. Those between two damaged ones may not be readable.
- Log that was fetched and then damaged is fetched again, and reported. If the source has trimmed
  it, the copy takes the source's log in place of its own.
- Another source is refused if it may lack records that the copy has trimmed, lost or can't read.
  There's no override. If the first source is gone, the way on is to `clone` the other into a new
  folder, and the message says so. Lost records stay lost, for this, until the log has been fetched
  again as far as it went, or as far as the source's does.
- A source whose log is gone, or is damaged where it's needed, is refused even on resuming. After
  `trim --keep 0` on the source, a half-rewound copy resumes.
- No plan is saved partway, so each try asks the opening questions again. They take 2 or 3 bytes for
  each page that the source changed, or about 9 for every page if checksums are needed. To begin on
  a damaged copy adds about a bit for each page.

### Damaged and partly restored copies
- A copy's log ends where its control file says, so records after that don't count. Every command
  but `show` reads every page first, and refuses intact pages that aren't the log's, even if they're
  only older. A half-rewound copy's are fetched again instead.
- `edit`, `replay`, `trim` and `review` take a pages file that's too short, but is intact and holds
  a whole tree, for an older one. To the other commands, it has lost pages.
- If a page is damaged or lost, a first rewind is refused if an intact page that neither log names
  since the fork differs from the source's. One that the source doesn't have differs, even if it's
  past the end that the copy's control file gives.
- A source with a damaged or lost page is refused. So is a review of such a copy. An edit or a
  replay is only refused for damage to the pages of its own rows, or if any page is lost.
- If the copy's log is damaged before the fork, a rewind trims it up to the damage, and says so.

### Copies from older builds
- A copy that an older build made never gets an id, though its clones do, and no copy that has one
  is taken for it. If an older build left a copy half-rewound and saved no source, the next one with
  no id counts as its own.
- An older build calls the control file damaged if this one has left the copy half-rewound. One from
  before ids does so whenever this one has written it.

### Exports and sheets
- An export has a row for each stranded change, with its time and its values before and after. A
  sheet has a row for each key, from before its first change to after its last. It lists conflicts
  first, then clean rows, then those that are done.
- A replay is logged as an ordinary edit. An empty `wanted` deletes the row, and a taken row that
  already holds its `wanted` counts as already made.
- Either file may be saved as UTF-8 CSV with commas or semicolons, with its rows and columns in any
  order, and with columns of your own. `review` needs `record`, `key`, `before` and `after`, and
  `replay` needs `key`, `wanted`, `now` and `decision`.
- `review` and `replay` refuse a file at its first bad line, before they open the copy, for: broken
  CSV, bytes that aren't UTF-8, a needed column that's missing or repeated, a `record` that's
  repeated or isn't a whole number, a key twice in a sheet, an empty or unknown decision, or a key
  or value that `edit` wouldn't allow. A skipped row's key is checked, and its values aren't.
- A row with more or fewer cells than the header is broken CSV, unless they're all empty, since a
  lost cell would pass for a delete. A last cell that's cut short isn't noticed, unless it's quoted.
  A row that spans lines is named by its first.
- The header is the first row that isn't empty, and its names are in lower case. If it has both
  commas and semicolons, the separator is the one that gives more of the needed columns.
- Only spaces are dropped from around a cell's text. A tab or a line break is a control character.
- Reading a cell undoes the `'` that an export adds. Any other stays, as in `'tis` or `' 007`.
- A `record` is only digits, so `07` repeats `7`. One of 2^63 or more, which no log has, is refused.
