# Reviews
Bugs 1, 2, 4, 5 and 6, and question 6, have since been fixed. The owner has kept the rest as they
are, and README.md gives them as limits.

## 2027-01-08, of 2a76204
Three bugs, none of them in `--max-pages`. The first loses a row. Each needs a damaged file.

### What was tried
All of it was run through the built program, and was right apart from what's listed below.
- About 5,000 random histories of three copies, against a separate model, with edits, trims, dropped
  links, power cuts, limits at and beside the number needed, and files spoiled, cut short or deleted.
- Odd values of N, odd export paths, links, one copy inside another, a full or closed standard
  output, and two rewinds at once.
- 670,000 rows full of quotes, marks, separators and Unicode spaces, through a rewind, a review and
  a replay. Sheets that are doubled, in UTF-16, with lone CRs or with an unclosed quote.
- A million changes, with `review` piped into `replay` and `show` into `edit`. No step took 3 s.

### Bug 1: after a second interruption, another source overwrites a row with no export

    rewind create office
    seq 500 | sed 's/.*/set item-& 100 boxes in Amman/' | rewind edit office
    rewind clone office spare
    echo 'set water 500' | rewind edit office
    rewind clone office hq
    echo 'set item-1 250 boxes' | rewind edit hq
    rewind run office --from hq --export a.csv --drop-after 2000
    truncate -s -1 office/log
    rewind run office --from spare --export b.csv    # rightly refused
    rewind run office --from hq --export a.csv --drop-after 2000
    rm -r hq
    rewind run office --from spare --export b.csv

**Right answer:** the last command is refused with exit 1, as it was three lines earlier. NOTES.md
says "Another source is refused if it may lack records that a half-rewound copy has trimmed, lost or
can't read. There's no override", and rule 1 says that nothing is overwritten until it's exported.
spare never had `water`, and office's pages hold the last copy of it.

**What it did:** it printed `office has made 0 changes to 0 pages`, `Nothing more to export.` and
`office is now identical to spare.`, and exited with 0. `water` is gone, and there's no export. The
same happens if the log is deleted, or if the second interruption is `--cut-power-after 1`.

### Bug 2: a copy can't resume from its own source, if that was rewound and fetched log is damaged

    rewind create hq
    rewind clone hq office
    rewind clone hq spare
    echo 'set rice 7' | rewind edit office
    echo 'set tents 12' | rewind edit hq
    rewind run office --from hq --export a.csv --drop-after 2000
    rewind run hq --from spare --export b.csv
    printf '\377' | dd of=office/log bs=1 seek=30 conv=notrunc
    rewind run office --from hq --export c.csv

**Right answer:** it finishes. SPEC.md says that a half-rewound copy "can always resume", and
NOTES.md only has damage to its log refuse *another* source. Nothing would be lost: `rice` is in
a.csv, and the damaged record is hq's `tents`, which is in b.csv.

**What it did:** it exits with 4 every time, with just `rewind: record 1 of office's log is damaged`,
and office can't be opened. `trim hq --keep 0` doesn't help. Resuming from spare is refused too, with
the advice to resume from hq. Deleting office's whole log does let it finish, but nothing says so.

### Bug 3 (minor): a source whose pages file is cut short is accepted
Make office and hq as README.md does, with 500 rows, and then:

    truncate -s -1 hq/pages
    rewind run office --from hq --export a.csv

**Right answer:** a refusal with exit 4. NOTES.md says that a source is refused if it has a page
that's lost because its file is cut short, and `edit hq` does say `page 6 of hq is damaged`.

**What it did:** it printed `office is now identical to hq.` and exited with 0, though the two files
differ in size. `review hq a.csv` succeeds too. It was only seen where the lost bytes were all zeros,
so no row is wrong.

### For the owner to decide
These look deliberate, and README.md or NOTES.md names most of them, but each could hurt a user.

The first four are about the nightly run. Each used README.md's example with `--max-pages 3`, which
normally sends 13 KB.
1. **Should a resumed rewind be held to the limit?** The link dropped, and hq then changed every row.
   The same command fetched 731 pages and sent 7.0 MB. The ticket makes no exception for a resume,
   but SPEC.md says that one is always possible. This is NOTES.md's open question.
2. **Should the limit count the log?** hq changed one row a million times. The run needed 3 pages,
   and sent 51 MB in 27 minutes, which is longer than the trial that prompted the ticket.
3. **Should it count damaged pages?** With 700 of office's pages zeroed, the run said that it needed
   3 pages, and then fetched 697 more, for 2.9 MB.
4. **Should the same command work every night?** The second time that office has stranded changes,
   the run is refused, until someone moves the last export away.
5. **Should `review` notice an export that's cut short?** With a last row that ends `150 boxes`,
   cutting off 9 bytes gave a `wanted` of `15`, and cutting off 11 gave a delete, though that row's
   `change` says `update`. Both were `clean` and `take`, with no warning.
6. **Should `review` and `replay` refuse pages that are older than the log, as `run` does?** hq set
   item-90 to `5 left`, and then only its pages were restored from a backup. office's delete of that
   row was `clean` and not a conflict, and it was replayed.
7. **Should a change that only "may be stranded" be marked `take`?** A row that both copies had, and
   that the source had since deleted, was `clean` and `take`. Nothing in the export or the sheet
   tells the reviewer that it's that kind of export.
8. **Should a source that's restored from a backup still be trusted?** office set `water 500`, hq
   fetched it, office was trimmed, and its rewind from hq was interrupted. hq was then restored from
   a backup that didn't have `water`. The resume succeeded, and `water` was in no copy and no export.
   README.md's "duplicated by hand" covers that, but a reader may not think of a backup.
9. **Should README.md warn against hard links?** After `cp -al office snapshot`, a rewind of office
   changed the snapshot's rows too.

The owner has already accepted these, and they're still as described:
- On a damaged copy, an unlogged row on a page that a log names is overwritten with no export.
- So is a row that's missing from an older build's copy, when that's put in the source's place.
- A copy with no control file can't resume, and a link that's too poor for the questions and one
  page makes no progress.
- A typed `'Ajloun 40 tents` loses its `'`.

### Corrected in README.md
- It said to double a typed `'` before any text with a digit. But `''98` is replayed as `''98`, since
  `'98` isn't marked, as NOTES.md says. The owner has settled the behavior, so the words were at fault.
- Its list of what's proved said more than the claims do. In a scratch copy, every claim still proved
  with these four slips in it: the fetched log is never written, the half-rewound mark is dropped when
  the control file is read, intact pages are listed as lost, and `compare` prints a number other than
  the one that the limit uses. Bug 1 also breaks a sentence of that list as a user would read it.

## 2027-01-08, a second review, of eb8943c
Four more bugs, numbered on from those above, which are still open. Bugs 4 and 5 lose rows, and
bug 4 needs no damaged file.

### What was tried
This looked where the first review didn't. All of it was run through the built program, and was
right apart from what's listed below.
- Folders that are renamed or replaced while a command is using them, and edits of a copy that's
  been partly restored.
- A real kill, a full disk or an I/O error at each file system call of `run`, `edit` and `trim`, and
  then a rewind: about 2,200 tries.
- Copies and exports from four older builds, which were interrupted in 32 ways, and then rewound,
  reviewed and replayed by this one: about 1,000 tries.
- A flipped bit in each byte of either copy's log, trimmed or not, before and during a rewind.
- Every Unicode character but spaces and ASCII controls, as a key and as a value, and the first
  65,536 beside marks and formulas. The sheet was also saved with semicolons, and fully quoted.
- A source of 1.9 GB whose only edit was killed before its pages were in place. The rewind took 16 s.
- Extreme rates and latencies, `.` as a copy, and a folder whose path isn't UTF-8.

Each bug begins with this, in an empty folder:

    rewind create office
    seq 500 | sed 's/.*/set item-& 100 boxes in Amman/' | rewind edit office
    rewind clone office hq

### Bug 4: a copy that's put in the place of one in use is overwritten, with no export
A rewind stalls, so someone moves office aside, clones a new one and goes on working. Here a full
pipe of 64 KB is what stalls it.

    echo 'set tents 12' | rewind edit hq
    { head -c 65536 /dev/zero; rewind run office --from hq --export a.csv; } | {
      sleep 1
      mv office old
      rewind clone hq office
      echo 'set water 500' | rewind edit office
      tr -d '\0'
    }
    rewind run office --from hq --export a.csv

**Right answer:** the first run finishes on the copy that it opened, or stops, and the second exports
`water`. SPEC.md says that nothing is overwritten until the stranded changes are exported, and
README.md lets a copy be moved or renamed.

**What it did:** the edit printed `Made 1 change.` The first run then overwrote the new office, left
it half-rewound and exited with 4. The second printed `Nothing more to export.` and exited with 0.
`water` is in no file of any copy, and there's no export.

`edit` does it too, with no stall and no warning. While hq took an edit of a million rows,
`mv hq old; mv spare hq` put a standby in its place. The edit exited with 0, and a row that only the
standby had was gone from its pages and its log.

### Bug 5: an edit of a copy with an older control file destroys rows that it doesn't name
Restoring that one file is the likely thing to try after `office's control file is damaged`.

    cp office/control backup
    seq 200 | sed 's/.*/set water-& 500 litres in Azraq/' | rewind edit office
    cp backup office/control
    seq 200 | sed 's/.*/set blanket-& 20 bales in Zaatari/' | rewind edit office

**Right answer:** the last edit is refused with exit 4, as `compare` is at that point. NOTES.md says
"A copy whose pages aren't the ones that its log describes, as when only some files are restored
from a backup, is refused". Until that edit, the pages and the log both hold all 700 rows.

**What it did:** it printed `Made 200 changes.` and exited with 0. All 200 `water` rows are gone from
both the pages and the log. So are 43 of the `item` rows from the pages, though they're older than
the backup. `show` now prints 81 rows twice, and stops at `page 9 of office is damaged`.

### Bug 6: a rewind that needs 1 page fetches all 737, if its log is cut short and the link drops again
Begin with 50,000 rows in place of 500.

    echo 'set tents 12' | rewind edit hq
    rewind run office --from hq --export a.csv --drop-after 2000
    truncate -s -1 office/log
    rewind run office --from hq --export a.csv --drop-after 20000    # needs 1 of 737 pages
    rewind run office --from hq --export a.csv

**Right answer:** the last run fetches the rest of hq's log, and 1 page. SPEC.md has it fetch "only
the necessary pages", and so does rule 6. The run before had found that the other 736 are the same.

**What it did:** it printed `The last shared record is number 205`, `hq has made 49,796 changes to
737 pages` and `office needs 737 of 737 pages.` It sent 6.1 MB, which took longer than a full copy
would. The rows end up right. It's a resume, so `--max-pages 3` doesn't stop it.

### Bug 7 (minor): damage to the source's old log is reported as log that the copy has dropped
The `dd` spoils the last bytes of hq's record 499. The last shared record is 500.

    rewind trim office --keep 1
    echo 'set rice 7' | rewind edit office
    printf XXXX | dd of=hq/log bs=1 seek=29872 conv=notrunc
    rewind run office --from hq --export a.csv

**Right answer:** it exports `rice` and rewinds, since both logs have record 500, and NOTES.md lets a
log be trimmed up to there. Failing that, it exits with 4 and says that hq's log is damaged.

**What it did:** it exited with 1, and said `missing log: office has dropped records 1 to 499, and no
later one is shared`. That's false, and tells the office that it can never be rewound. After
`trim hq --keep 0`, the same command finds record 500 and succeeds.

### For the owner to decide
Each was seen, and may be deliberate, but could hurt a user.

10. **Should a log that's newer than the other two files be refused, or exported?** office set
    `water 500`, and then its control file and pages were restored from a backup. The rewind said
    `Nothing to export.` and erased the log's intact record of `water`. An edit that crashed before
    it counted looks the same, but NOTES.md says that older pages are refused.
11. **Should README.md warn against a control file that was backed up in mid-rewind?** The rewind
    finished, office set `water 500`, and then that file alone was restored. The next run said
    `Nothing more to export.` and `Also fetched 1 page whose checksum was wrong.`, and `water` was
    gone. README.md only promises a refusal for "a copy that hasn't begun a rewind".
12. **Should `trim` warn that it can bar a rewind for good?** After `set rice 7` and
    `trim office --keep 0`, office is refused for missing log, so `rice` can't be exported.
13. **Should a resume notice that the export is gone?** a.csv was deleted after a dropped link. The
    same command then said `Nothing more to export.` and succeeded, without naming the earlier file.
14. **Should a sheet that's been used be refused?** hq replayed an insert of `water`, and later
    deleted that row. Replaying the same sheet brought it back. An unrelated database took it too.
15. **Should Arabic digits be marked?** `0791` gets a `'`, and `٠٧٩١` doesn't, as README.md says. The
    office is in Jordan, and a spreadsheet that read that as a number would drop its zero. No
    spreadsheet was at hand to try.
