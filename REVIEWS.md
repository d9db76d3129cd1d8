# Reviews

Each review describes the page as it was then. These have since been fixed: the first review's two bugs and its points 1 and 8, and the second's point 1. README.md now warns of the second's points 2 and 3. The other points stand.

## 2027-01-08, at 790d3c4

I tried the built page in Chromium, with real keys and clicks.

- **The proved rules.** On 40 generated stories (1,814 rows, with all three starts), the lanes, problems, cast CSV, lead-ins and pickup counts matched a model of my own. 116 sample routes played by hand as shown.
- **Files and text.** Files that were cut short, merged, or had a field twice, a bad start, a byte-order mark or a huge count. Polish cue words, emoji, line breaks, and names that look alike.
- **Doing things twice, and going back.** Double clicks, fast typing across Enter, AltGr+Z, replacing a story that has recordings and getting it back, damaged storage, full storage and two tabs.
- **Size.** With 1,000 rows and ten facts at Either, and with 3,000 rows, no step took two seconds, including confirming a batch of 1,287 lines.

Only the two bugs below turned up. I had no Excel, and no other browser.

### Bugs

**1. A tab whose last save failed erases what another tab has saved since, with no warning.**

- **Input.** Open the sample in tabs A and B. Fill the site's storage, and type in A's title, so that A says it couldn't save. Free the storage. In B, add the line "Saved in B" (L0043) and record Wrona, which both save. Type one more letter in A's title. In a page test, `set_storage_full` around A's first edit does the same.
- **Right answer.** B's line and recordings are kept. README.md says, "A tab that has missed another's save refuses its next edit, and shows the newer story." Its only exception is for saves within a few milliseconds, and these were seconds apart.
- **What it did.** A's story replaced B's, in storage and on B's screen. L0043 and Wrona's five recordings were gone for good: B's Undo was disabled, and no copy was left in local storage. Neither tab gave a message, and A's warning went away. The saved count also fell from 44 to 43, though it should never go back.
- **Another way in.** Open a file in A that's too large for the browser to keep (6 MB), add a line in B, and press Undo in A. B's line is lost.

**2. Ctrl+Z in a new row erases the story's title, and leaves the row.**

- **Input.** Choose New story, and type the title "Prom". In Words, type "Pierwsza", Enter, "Druga", Enter. Press Ctrl+Z to take back the last Enter.
- **Right answer.** The blank row goes, since the help lists Ctrl+Z as Undo and that was the last step. At the least, the title isn't touched, as it was typed four steps earlier.
- **What it did.** The row stayed, the title became empty and was saved so, and the cursor jumped to the title. The Undo button brings the title back, until a reload. On the sample, adding " II" to the title, pressing Add line and then Ctrl+Z takes off the " II" in the same way. If the title hasn't been typed in, Ctrl+Z there does nothing.

### For the owner to decide

These may be deliberate, and README.md names or allows each. I saw them all, and each could hurt a writer.

1. **A dismissal can hide a real early mention.** Make L0002 "Ring the bell.", dismiss its mention of Has ring, and paste "Nice ring you got from me." over it. Nothing is flagged. Or dismiss it on "Ring the bell, and show me the signet.", and then change the fact's cue from `ring` to `signet`. Nothing is flagged, and nothing shows that there's a dismissal. Should one end when the words are replaced, or the cues change?
2. **Identifiers repeat unless each writer chooses a prefix.** Two fresh browsers both gave out L0043, and neither asked for a prefix. After its storage was damaged, one browser gave out L0043 a second time. Two lines would then share an audio file's name. Should the page ask for a prefix before the first new row?
3. **Two tabs that save at the same moment lose an edit.** Both added a line in the same millisecond, and one line was lost with no message, ten times out of ten. A person could hardly do this by hand.
4. **A rollback drops the starts.** With Has ring at True, the page from before starts saved it without its start at the first edit, with no warning. A tab that merely still had that page open did better than README.md says: it saved nothing, and warned that it couldn't.
5. **A late confirmation replaces the right actor's recording.** Send Wrona's pickups, give L0015 to Staszek, record Staszek, and then confirm Wrona's batch. Staszek's recording is replaced, so he's asked for the line again. The confirmation doesn't say that the line is now another's.
6. **One file can spoil a browser's count for good.** After opening a file whose count is 2^62 − 1, the next line was L4611686018427387903, and another browser refused the file that it then saved.
7. **Dialogue that starts with a hyphen changes in the CSV.** "- Dzień dobry." becomes "'- Dzień dobry.", and Polish dialogue is often typed that way.
8. **Names that look the same can be different characters.** "Stary Jan" with one space, two spaces or a no-break space gave three scripts with the same heading. A pasted soft hyphen split "Błażej" in two. An actor who's sent one of them misses lines.

## 2027-01-08, second review, at 21f39ab

I tried the built page in headless Chromium, with real keys and clicks, in places that the review above didn't. **I found no new bug.** The code hasn't changed since that review, so its two bugs still stand.

- **Moving rows.** 25 drags among wrapped lines, in a scrolled outline of 720 rows, all landed where they were pointed. I also tried finding distant rows, 60 scenes, nesting 200 deep, and moving a jump past its scene.
- **Random use.** About 12,600 clicks, keys and drags, at desktop and phone sizes. After each, the fields and the outline's words matched what was saved, and nothing crashed. Undoing all that Undo had and then redoing it gave the same story.
- **Keeping the story.** Nothing was lost when the browser was killed 0.3 s after a key, or when a tab came back from being frozen, or by Back, after another tab's save. A damaged story too large to copy aside could still be downloaded.
- **Recording.** Unticking a range at the end of a batch of 300, retaking through a filtered last page, and searching without accents.
- **Keys and files.** Shortcuts behind dialogs, the speaker and fact pickers, composed input, NUL and half an emoji. Files in Windows-1250 or UTF-16, empty, very deep or very large were refused with a message.

With a title of 440 characters, Save to a file gave no file. That may be only because a headless browser can't ask for a shorter name, so I don't count it.

### For the owner to decide

I saw each of these. None breaks a rule in SPEC.md or README.md, but each could hurt a writer.

1. **Clearing the site's data also wipes the story from an open tab.** Add a line, and clear the site's storage with the tab still open (I used DevTools' command). The tab shows the sample at once, with no message and with Undo disabled, so there's no chance to save a file. The prefix goes from AK back to L just as silently. Should the tab keep its story, and warn that it isn't saved?
2. **Two writers' new facts collide in a merge.** From the sample, AK adds "Spared Wrona" and MB adds "Has key", and each adds a line that requires their own. Both facts get `"id": 4`. The merged file is refused as "isn't a story that this page can open", which names nothing. With "Has key" renumbered to 5 in `facts` alone, it opens, and MB's line now requires "Spared Wrona". README.md says that a file merged by hand opens, and doesn't mention facts. Should the refusal name the fact, and README.md say that its rows need renumbering too?
3. **A recorded line that's been wiped is on no list.** Record Wrona, and delete the words of L0015 but not its row. It's marked Changed, but Wrona has "nothing to record", Cut lines is empty, and there's no new problem. Its old audio could stay in the game. Should it be a cut line, or a problem?
4. **Rewriting the sample repeats identifiers, even with a prefix.** With prefix AK, I twice loaded the sample and rewrote its first line. Both stories' CSVs called it L0002. README.md names this, but the page opens on the sample and invites editing it. Should it steer a writer to New story?
5. **A very long route plays for minutes.** player.stet aims at 8 s at most. In plain stories of lines and jumps with one dead end, a route of 99 steps took 8 s, 299 took 10 s, 999 took 31 s, and 2,999 took 271 s. With 1,038 problems listed, 1,021 steps took 101 s. Skip ahead finished the 999 in half a second, and few conversations are that long.
6. **On a phone, many true facts crowd out the playthrough.** At 390 × 664, with ten facts at Either and all ticked, the transcript and its replies get 47 pixels, or about one line. With four facts they get 94.
