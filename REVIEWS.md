# Reviews

## 2027-01-09, at 8cdcf5e

I ran the built server, and its page in Chromium.

### Bugs

**1. Once the trails are long enough, staff lose Overview, Folders and Waiting on for good.**

- *Input.* Import 20,000 folders such as `/projects/group-7/run-57`, each with a description of 60 characters, and 5,000 for each of four members. Then repeat this month: each member releases all of theirs, with no note, and staff import a scan that makes each 1 GB larger. It fails after the seventh scan, at 15 steps a trail. With descriptions of 200 characters and notes of 40, it's the fifth.
- *Two other ways there.* With no scans, import 70,000 such folders, each referred once with a note of 60 characters, released and recorded as deleted. Or one member who is asked about 5,000 folders can do it alone, in batches of 500: keep them and take that back five times, and then refer them, each time with a note of 500 emoji.
- *Right answer.* The totals and the tables. SPEC.md says that staff see them, and TICKET.md has 20,000 folders, a scan every month, and totals that "follow at once". Every call that led here was within the app's limits, and was accepted.
- *What it did.* The first page, Folders and Waiting on show only "Something went wrong.", even for a search that matches one folder. `overview/get`, `catalog/search`, `catalog/sheet`, `catalog/picks`, `waiting/people` and `suggestions/people` get 507, "this needs more than a request's memory limit of 268435456 bytes", and `waiting/remind` gets 413. The server was using 540 MB of 24 GB. There's no warning, and a restart doesn't help. Nothing is lost, and members can still answer, but staff can't undo it, since answered folders stay listed.

**2. A batch of 5,000 that its preview allows can be too large to save.** This one is minor.

- *Input.* List 5,000 folders for Ann, with paths of 100 characters and descriptions of 300. Each month she releases them in one batch, with a note of 500 characters, and a scan then changes their sizes. She confirms the eleventh batch.
- *Right answer.* They're released. NOTES.md allows 5,000 in a batch, and none had changed since the preview.
- *What it did.* It refused with 413, "a change can write at most 67108864 bytes (max_change_bytes), and can edit at most 200000000 bytes of index keys and unsaved keys". Nothing was saved. A batch of half of them works, but the message doesn't say so.

### For the owner to decide

Each of these is as NOTES.md says, or isn't ruled out, but could hurt someone.

- **A scan undoes a release even when nobody can give it again.** Cy releases `/p/d` and leaves, and Cy's account is disabled. A scan's preview says only that Cy will be asked again, and the folder then waits on someone who can't sign in. A size of 0 undoes it too, so a folder that staff have emptied but not yet recorded can't be recorded as deleted. This bears on the open question in NOTES.md, and so does bug 1.
- **One member of staff can delete a kept folder without anyone's help.** Di disabled its keeper, redirected it to her own private address under the keeper's name, released it from there and recorded its deletion. What stands in the way is the mail to the keeper, and the address on the trail.
- **A misspelled heading is ignored without a word.** Under `path,size,last-used`, a line with a new date is previewed as "Unchanged". So a folder that's in use again keeps its old date, and stays released if it was.
- **Any date is taken.** `9999-12-31` and `0000-01-01` each replace a folder's date, and the second is shown as "Jan 1, 1".
- **A line can update a folder that it isn't about.** `"/p/b ",5 GB`, for a folder whose name ends in a space, updates `/p/b`, whose own line is then skipped. The second line of a quoted cell with a line break does so too, if it reads like a path and a size. The preview shows each as an update.

### What else I tried, and found right

- The ticket's cases, or close variants: updates, unchanged and skipped lines, a stale preview, and 5,000 updates among 20,000 folders, which took under half a second each way in the browser.
- Some 80 odd sizes, dates, addresses and sheets, with byte-order marks, each separator but `|`, repeated headings and paths, and folders inside others. Files with CR LF, in UTF-16, of 15 MB, and changed and chosen again.
- A visitor and a member confirming staff's preview, a stranger opening a folder, a repeated confirmation before and after a kill, and 60 races of two imports and a release.
- A scan arriving under an open release, an open batch and an open correction, and double presses.
- A relay that defers or refuses some of 3,000 addresses. The rest each got one mail, and later mail wasn't held up.

I didn't try links between folders, data from an older build, a relay with TLS or the weekly reminders, and didn't run the gate.
