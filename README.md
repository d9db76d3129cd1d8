# Branching Dialogue Outline

This is a web page for writers who outline a game's conversations. You nest spoken lines and the player's replies, and say which yes-or-no facts each one requires or sets, such as whether the player has seen a letter. The page follows those facts down every branch. It finds dead ends, lines that can never be heard and lines that mention something too early, and it writes a recording script for each actor. It has no server, so your story stays in your browser and in the files that you save.

## Try it

Run `stet run --watch` in this folder, and open http://127.0.0.1:8080. The page is written in Stet, whose pages are experimental, and it has only been tried in Chromium.

A fresh browser opens on a sample, The Last Ferry, which has one problem of each kind. They're listed on the left, or under the Problems tab in a narrow window. These steps mend one of them.

1. **Find the problem.** The second in the list is marked Too early. Błażej says, "I told Staszek that letter would bring you here", and the page explains: "It mentions “Seen letter”, and can be heard while that's false."
2. **Watch its route.** Press **Play a route to it** under that problem. The player answers "I've no time. Which way to the river?" and then "To fetch the doctor for my mother.", and so meets Błażej without ever being given the letter.
3. **Mend it.** Click the line's words in the list, and then press **Require that fact** in the Edit panel. The line now plays only if Seen letter is true, and two problems are left.
4. **Download a script.** Choose **Recording scripts**, then **Błażej**, and press **Download script**. You get the-last-ferry-błażej.txt, which begins as shown below. Four lines can lead to his first one, but it's there only once.

```
The Last Ferry
Recording script for Błażej

== The landing ==

L0025
  [After Halina: Tell the ferryman that the heron flies at night.]
  [After Halina: Take my ring. I've no more use for it.]
  [After Wrona: Odd. The doctor lives the other way.]
  [After Wrona: Śliwowica? I never saw you.]
  (coiling a rope)
  The ferry's done for the night.
```

To write a story of your own, first choose a prefix in the Story menu, as "Identifiers" explains, and then choose New story.

## What's proved, in short

Stet's prover has shown that these hold for every story:

- Every sample route can be played exactly as it's shown.
- A row is marked as unreachable or as a dead end if, and only if, it is one. The same goes for a mention that's too early, once the mention has been found. "Always", "sometimes" and "never" are exact.
- Each line is in its character's script once. It keeps its identifier when it's moved, and no other row of its story has that identifier.
- A character's pickups are just their lines that have words, can be heard and don't match a recording.

The rest is mostly only tested. That includes all that the page draws, saving and Undo, the text of the downloads, which words count as a mention, and which names are one character. "What's proved and tested, in detail" comes after the rules, which are next.

## Writing

- Click a row to edit it. Add lines, replies, jumps, endings and scenes from the bar above the outline, and drag a row to move its branch. Enter starts the next line, and Ctrl+Enter a reply.
- Each fact has a **lane** beside the outline. It's solid where the fact is always true on arrival, broken where it's sometimes true, a hairline where it never is, and missing where no route arrives.
- **Undo** has the last 200 steps, until a reload, or until the tab takes another tab's story. Each visit to a field is a step. So is each change of a fact's start, and each action that changes recordings or batches.
- In a field that holds the story's text, Ctrl+Z and Ctrl+Shift+Z do just what the Undo and Redo buttons do. In any other, such as a search box, they leave the story alone.

## How a conversation plays

The brief leaves these open, so they're this page's decisions.

- It starts in the first scene, and reads downward. A row whose requirements aren't met is skipped, with all that's under it.
- Each fact has a setting in the Facts panel, **At the start**, which carries it over from an earlier conversation. From there on, rows require, set and clear it like any other, and the lanes, problems, scripts and pickups all follow. Changing it alters no row, identifier, recording or open batch.
  - **False**: it hasn't happened yet. A new fact has this, and so do the sample's.
  - **True**: it has always happened before this conversation.
  - **Either**: some players come with it true and others with it false, whatever their other facts are.
- Replies that are next to each other form a menu. After the chosen reply's branch, it goes on below the menu.
- A scene is left by an ending, or by a jump to a scene further down. It's a **dead end** if a scene runs out, a menu offers nothing, or a jump's scene has been deleted or moved above it.
- A line or a reply mentions a fact if it has one of the fact's cue words, where a starred word takes any ending, as in `pierście*` or `star* młyn*`. The writer can add or dismiss a mention on any of them. A mention is **too early** if it can be heard while the fact is false, unless that row sets the fact. That's so even if the fact was true and has been cleared, or is at Either, or the row requires it to be false.
- A **dismissal** covers only what was there when it was made. It ends at any change to its row's words, even a comma. It also ends when its fact's cue words change to match a word in that row that they didn't match just before, even the same word in another place. That's all that changing cue words alters in a row. Undo brings the dismissal back, and mentions that the writer added stay.
- An **unreachable** row has no route to play, so the page plays one that passes it over, if any gets that far. Rows that it cuts off are listed with it. Such lines stay in the script, with a warning.

In the Play panel, you can watch a sample route to a problem, or choose the replies yourself. A fact that's sometimes true has a route for each side.

Each fact that's at Either has a box above the transcript, which is ticked if this player came with it true. A sample route ticks its own, and Start over leaves them, so that you can play that route by hand. Changing a box keeps your replies for as far as they're still on offer. The boxes aren't saved, and opening or starting a story clears them.

## Scripts

- Each character has a script to download as text or CSV. It gives each line's identifier and direction, and all the lines that can come just before it.
- The CSV is for Excel with Polish settings, so it has semicolons between its cells. A cell that could run as a formula, such as a line that starts with a hyphen, gets a ' in front.
- Replies are recorded by "Player". Names are one character if they differ only in case, in outer spaces, in the kind or number of spaces between words, or in characters that can't be seen, such as a soft hyphen. That holds for scripts, statuses, pickups and batches. Accents count, and names stay as they're typed. A line with no name that can be seen is "Unassigned".

## Recordings and pickups

After the first session, an actor only needs the lines that are new or have changed. So a story keeps at most one recording for each identifier: its character, words and direction. Each line or reply is:

- **New** if it has no recording.
- **Recorded** if all three match. Names match if they're one character, and words and directions match exactly, apart from outer spaces. Its place, facts and lead-ins don't matter.
- **Changed** otherwise. The row's panel and the Recording scripts screen show what was recorded.

The outline and the row's panel mark Recorded and Changed lines, and the Recording scripts screen filters by status.

A character's **pickups** are their New and Changed lines, except those that are blank or can never be heard. A line that's only "…" isn't blank. A round of recording goes like this, on the Recording scripts screen:

1. **Send pickups** makes a batch of all the character's pickups, whatever the search or filter. It can't be empty, or be sent while that character has one open. Sending changes no status.
2. **Download the batch** as text or CSV, and give it to the actor. Each line's note is "New", or "Was" and the character, direction and words that were recorded. Go on writing: no edit alters the batch, or even the title at its head.
3. **Confirm** lists its lines, all ticked. Untick any that weren't recorded. Each of the rest becomes its identifier's recording as it was sent, in place of any earlier one, so a line that's been rewritten since is Changed. The batch then closes. **Cancel batch** closes it and records nothing.

A character with an open batch stays in the cast, even with no lines left. A line that's given to another character after it was sent can be in both their batches, and the one that's confirmed last stands.

- **Keep the take** makes a Changed line that has words Recorded as it now stands, as after fixing a comma. **Retake** drops a line's recording, so it's New.
- **Cut lines** are the recordings whose rows have been deleted, so that their audio can be taken out of the game. A recorded line with no words isn't cut until its row is deleted, and isn't a pickup either. The list covers the whole cast, by prefix and then number, and downloads as CSV. **Forget** drops an entry.
- Recordings and open batches belong to the story, in the browser and in its file. A new story and the sample have none.

## Identifiers

An identifier is a writer's prefix and a number, as in AK0043. **Each writer should choose a prefix of their own** in the Story menu, before adding a row. It's one to four letters A to Z, kept in capitals, and starts as L. It belongs to the browser, so opening a file, New story and Undo don't change it. Writers with different prefixes never give out the same identifier.

A row keeps its identifier for good, in any browser. The sample's rows have L.

A browser has one count for all its stories and prefixes, which never goes back. So a row that you add never takes an earlier one's identifier, even after Delete, Undo, New story or opening an older file. A new story's rows go on from the count too.

**Identifiers can still repeat** in these cases:

- Two browsers have the same prefix. That includes two that were left at L, and one writer's two computers.
- A browser's storage was cleared or damaged, or couldn't be written, and no open tab saved its story again first. Its count goes back, and its prefix may go back to L. Set the prefix again and open your latest file, or choose a new prefix.
- An edit is lost between two tabs, as "Saving and tabs" says, and its identifier is used again.
- Two stories were made by rewriting the sample, or copies of one file, whose rows keep the identifiers that they had.

## Saving and tabs

The browser keeps one story, which is saved at each change.

- **If the browser can't save,** a warning stays up, and the page asks before the tab is closed.
- **If the site's data is cleared or damaged** under an open tab, it warns and asks in the same way. The tab keeps its story, Undo, prefix and count. Its next edit saves the story and the prefix again, unless another tab has saved first.
- **If what was saved can't be read,** the Story menu offers that text as a download.

You can use several tabs, and each shows what another saves.

- **A tab that has missed a save** refuses its next edit, and shows the newer story.
- **A tab with unsaved work** keeps its own story once another tab has saved. It refuses every edit, even Undo, and says why. Save to a file rescues that story, and a reload shows the other tab's.
- **A tab that's frozen** while the site's data is cleared and another tab saves keeps its story too, but only if this version of the page has saved that story at least once. Until then it can't tell what happened, and shows the other tab's.
- **Two tabs that save within a few milliseconds** of each other can lose an edit.

## Files

The Story menu saves and opens files. A story's file is JSON, and can be edited by hand. One that's refused or cancelled changes nothing: not the story, the count or Undo.

- A file with a field that the page doesn't know, at any depth, is refused, and the message names the field. One that has a field twice is refused too. A row's `content` may leave out any of its fields, a fact its `cues` and `start`, and the story its `recordings` and `batches`. A recording or a batch's line may leave out its `direction`, and that line its `lead_ins`.
- A fact's `start` is `"false"`, `"true"` or `"either"`, in quotes. The page always writes it, and one that's left out is `"false"`. A file with any other value is refused, even `null` or a `true` without quotes.
- An `id` of a row, a recording or a batch's line, and a jump's `target`, are written as `"AK0043"`, or for L0043 as `43`. Each row has `"stet_version": 2`.
- A file is refused if it has an identifier twice among its rows, among its recordings or in one batch, or one whose prefix isn't one to four capitals, or whose number is below 1. The message names that identifier.
- A file is refused if it has an empty batch, or two under names that differ only in case or outer spaces.
- The page merges nothing, but a file that's been merged by hand opens. AK0043 and MB0043 are different rows, and each jump leads to its own scene. If a file has several prefixes and a number has reached its `next_id`, the count goes on from its highest. With one prefix, such a file is refused. The identifiers of recordings and batches count here as rows' do.
- Two writers' new facts can have the same `id`, and a file with both is refused. A fact that's renumbered in a merge needs renumbering in its rows too, in their `needs`, `sets` and `mentions`. Otherwise those rows are about the other fact.
- Opening a file raises this browser's count to the file's `next_id`, and Undo doesn't lower it. If it would rise by more than 10,000, the question warns of that, and names the next identifier.
- A file's count can be at most 4,611,686,018,427,387,903, which is 2^62 − 1. One with more is refused, unless this browser's own count has got that far. So once a browser's count has passed that, other browsers refuse its files.

## Older stories

Stories that earlier versions of the page saved still open.

- The rows of a story from before there were prefixes have L. A row that has no `stet_version` is read as one of those.
- A story from before there were recordings has no recordings or batches.
- A story from before facts had a start has every fact at False.
- A story may have a batch open under each of two names that are now one character. Both are shown, and each is confirmed or cancelled by itself.
- A story that was let into storage with a number below 1 still opens from there. Its file doesn't until the row has been renumbered, along with its recording and its line in any batch.

**Reload any tab that still has an earlier page.** Any of them may save over another tab's work after a save of its own has failed.

- The page from before starts reads every fact as False, and saves it so at its next edit with no warning. It refuses any file that this one saves with a fact in it.
- The page from before recordings also drops the browser's recordings and batches at its next edit, with no warning, and refuses a file that has any.
- The page from before prefixes can't read what this one saves at all.

## Limits

- A story has up to ten facts, and any of them can have any start. With all 1,024 combinations in play across 1,000 rows, as when all ten are at Either, adding a row or changing a start takes up to a second. Typing doesn't repeat the search.
- A very long route plays slowly. One of 100 steps takes about 8 seconds, one of 1,000 about half a minute, and one of 3,000 over four minutes. Skip ahead finishes it.
- On a phone, ten ticked facts crowd the Play panel. At 390 × 664, they leave the transcript and its replies about one line.
- The interface is in English.
- Recordings and batches are saved with the story at each key press. With 1,000 lines, having them all recorded adds about 6 ms to its 39.
- Excel may take an identifier for a date if its prefix is short for a month, such as MAR or LIS.

## What's proved and tested, in detail

### Proved

These hold for every story. The proofs are about the answers that the page works out, and don't rule out a step that crashes or never finishes. **Showing those answers, saving them and writing them into a download are only tested**, along with the rest of "Only tested" below.

The proofs take the meaning of a route, a dead end and "too early" from site/src/rules/reading.stet. It restates "How a conversation plays" without the code that searches or plays, so it's the file to review. The files in these tables are in site/src/rules, unless they say otherwise.

| Routes and problems | Where |
|-|-|
| The conversation starts, and goes on from each line, menu, jump and skipped row, as "How a conversation plays" says. | `flow_of` in wiring.stet |
| On every route, a fact at False starts false, and one at True starts true. One at Either can start both ways, whatever the others are. If all are at False, every player starts with nothing true. | `starts_are_as_set` and `false_facts_start_one_way` in promises.stet |
| Setting a fact to Either never makes a row unreachable, or hides a dead end or a mention that's too early. | `either_hides_nothing` in promises.stet |
| A row plays only if all its requirements are met, and changes only the facts that it sets. | facts.stet, agreement.stet |
| A sample route starts at the top with facts that a player can come with, follows the rules of play, and ends with what it's meant to show. If there's such a route, one is found. | `evidence_is_real` and `evidence_fits_its_problem` in promises.stet |
| A player who starts with a route's facts and picks its replies gets the same rows, with the same facts. A route may end by showing a locked reply, but never goes through one. | `plays_as_shown` in playing.stet |
| A row is marked unreachable if, and only if, no route arrives with facts that permit it. It's marked as a dead end if, and only if, some route gets stuck there. | `problems_are_exact` in promises.stet |
| Once a mention has been found, it's marked as too early if, and only if, it's too early on some route. Finding mentions by their cue words is only tested. | `problems_are_exact` |
| Only lines and replies mention facts. A mention that the writer has added always counts, and a dismissed one doesn't while its dismissal lasts. | `mentions_in` in mentions.stet |
| No edit leaves a dismissal on a row whose words it has changed, or in which it has made that fact's cues match a new word. Rewriting a row or a fact ends no other dismissal, and no mention that the writer added. Finding which words a cue matches is only tested. | The claims of `Story` in story.stet, `Story.rewrite` in story/row_edits.stet and `Story.rewrite_fact` in story/fact_edits.stet |
| The list of problems has every problem that's marked on a row, and each entry's row has that problem. One entry may stand for several unreachable rows. | `findings_of` in problems.stet |
| In a story with no dead end, a player always has a way on until an ending. | `nobody_is_stranded` in promises.stet |
| Playing by hand is called over only at an ending, and stuck only where there's no way on. | `outcomes_are_exact` in promises.stet |
| "Always", "sometimes" and "never" are exact, over all routes. | `lanes_are_exact` in promises.stet |

| Editing and identifiers | Where |
|-|-|
| No two rows of one story share an identifier, even as it's printed. Rows of different stories or browsers can, as "Identifiers" says. | `Story` and `unique_ids_never_repeat` in story.stet, and `ids_print_differently` in ids.stet |
| A new row takes the writer's prefix and the next number in the count, and a new story's rows go on from that count. No edit lowers it, and nor does putting another story in place, as Undo and opening a file do. Keeping the count through a reload, and between tabs, is only tested. | story.stet, story/row_edits.stet |
| A prefix is accepted if, and only if, it's one to four letters A to Z. Identifiers with different prefixes never print alike. | ids.stet |
| Adding or rewriting a row, or deleting or moving a branch, leaves all the other rows' identifiers, words and order alone. A moved branch keeps its own too, and lands in one piece. Neither it nor a new row ends up with other rows nested under it. | story/row_edits.stet, story/moves.stet |
| Once there's a scene, a row can always be added, whatever is selected. A scene can be dropped at the top level, and any other row in a scene, line or reply outside its own branch. | placing.stet, story/row_edits.stet, story/moves.stet |
| Changing a fact, including its start, changes no other fact, identifier, recording or batch. It changes a row only by ending a dismissal, as above. Deleting a fact changes a row only by taking that fact off it. | `Story.rewrite_fact` and `Story.remove_fact` in story/fact_edits.stet |
| The text that's written for the browser or for a file reads back as the same story, with its starts, recordings and batches. That trusts the browser's JSON parser. A file can still be refused, as "Files" says. One that opens has no row, recording or sent line numbered below 1, and no two batches under names that differ only in case or outer spaces. | story_file.stet |

| Tabs and saving | Where |
|-|-|
| No edit, Undo or Redo is saved unless the check against other tabs' saves has just allowed it. | The claim in site/src/app.stet |
| After that check, a tab that can still be edited has seen the text that's in storage, if there's any. Only a change to that text stops a tab, and it then stays stopped. | `OpenStory.catch_up` in open_story.stet |
| Nothing but the writer's own edit changes a story that the tab knows to be unsaved. A tab that finds storage empty keeps its story, and doesn't call it saved. | open_story.stet |

| Scripts and recordings | Where |
|-|-|
| Each line is in its character's script once, as it's written, and in no other. The script knows exactly which of its lines can never be heard. | `scripts_of` in script.stet |
| An identifier has one recording at most. A line is New if, and only if, it has none, and Recorded if, and only if, its character, words and direction match it. | story.stet, and `status_of` in recordings.stet |
| A character's pickups are just their lines that aren't blank, can be heard and aren't Recorded, each once. | `no_line_is_missed` and `no_line_is_wasted` in pickups.stet |
| Sending makes a batch if, and only if, there are pickups and that character has none open. It has each pickup's identifier, words and direction as they're written, and no recording changes. Every open batch's character is in the cast. | `send_pickups` and `with_batches` in pickups.stet |
| Confirming gives each ticked line a new recording, leaves the other recordings alone, and closes the batch. It never makes a line Recorded whose words have changed since it was sent. That the recording has the character, words and direction that were sent is only tested. | `Story.confirm_batch` in story/recording_edits.stet |
| Keep the take can only record its own line, as it now stands. That it works on just the Changed lines that have words is only tested. Retake and Forget drop one recording and no other, and Cancel batch only closes the batch. | story/recording_edits.stet |
| No other edit changes a recording or a batch. A new story has none, and Undo, Redo and opening a story bring back that story's own. A new row never takes the identifier of a line that has a recording or is in a batch. | The claims of `Story` in story.stet, and `Story.insert` in story/row_edits.stet |
| The cut lines are just the recordings whose identifiers no line or reply has, in order of prefix and then number. | `cut_lines` in pickups.stet |

### Checked

- By the compiler: only `save` in site/src/state/editor.stet, with what it calls, and `set_prefix` in writer.stet write to the browser's storage.
- Whenever a row is added or rewritten: it names only the story's facts, and none twice in one field. A scene requires nothing, and only a line or a reply sets a fact. An edit that broke this would be stopped before it was saved.
- Whenever pickups are sent: each one's number is below the count.

### Only tested

- All that the page draws and does, including saving and Undo. Page tests read back the lanes, problems, routes and downloads, and play each of the sample's routes by hand. One follows the example in "Try it".
- That the proved rules are given the right things to work on: the open story, the prefix that was typed, the chosen row, script or batch, and the lines and facts that were ticked.
- That the check against other tabs' saves is given what's really in storage, and that a stopped tab refuses each kind of edit. Also that the prefix is kept and saved again, after the site's data is cleared.
- What Ctrl+Z and Ctrl+Shift+Z do in each text field and dialog.
- That a new row goes next to the selected one, or inside it, and that a dragged one goes where it's pointed.
- Which words a cue matches, and so whether a change of cues matches a new one. Generated edits of a line and its cues are compared with a table that's worked out by hand.
- Which names are one character. The proofs about scripts and recordings take that as given. Generated names, with any spaces and unseen characters, are checked to have one script just if they read the same.
- How many more rows an unreachable one is said to cut off, and which dead end is named to someone who plays by hand.
- The order, scenes, lead-ins, notes and counts of a script or a batch, and every text and CSV download, including its "Can never be heard" warnings. The scripts of generated stories are read back, to see that each line is there once. The sample's are compared byte for byte with those from before there were recordings.
- Which other files are refused, what the message names, and that the page's own files open. Generated stories are opened as they're written, and with a field misspelled or added at any depth.
- The count of a merged file, and the warning about a count.
- That older stories open as "Older stories" says. The sample's lanes, problems, statuses and cast CSV are compared with those from before starts.

In case reading.stet itself is wrong, plain_reading.tests plays every route of generated outlines, with generated starts, by code of its own, and compares the lanes, problems, routes and lead-ins. plain_studio.tests follows generated rounds of writing and recording with a model of its own, and compares the statuses, pickups, batches and cut lines.

## The code

    stet test           # runs the tests, which need Chromium
    stet prove          # proves the claims
    stet release        # writes the site to site/dist

- **site/src/rules** has plain functions, their claims and their tests. story.stet has the story's type, and its edits are in story/. reading.stet, agreement.stet and promises.stet are only for the prover, and nothing in them runs.
- **site/src/state** has the vars. `editor.story` is the story that the tab shows, and `editor.change` edits it. Beside the editor, selection.stet has the selected row, history.stet has Undo's steps, and typing.stet says which keys make one step. browser_storage.stet reads and writes the story, and unreadable.stet finds what couldn't be read.
- **site/src/views** draws them. A field that holds the story's text is drawn by a view from story_fields.stet. site/src/wording.stet words the problems, the refusals of files and the warnings about storage.
- **The page tests** are in site/src, and each file is named for its subject, such as tabs.tests, storage.tests, files.tests or undo.tests. Their shared helpers are in driving.tests, and older_stories/ has what earlier versions wrote.

In the code, a `character` is a name as it was typed, and a `CharacterKey` is what names are compared by. A `LineToRead` is a line of a script, a `ScriptLine` is that line as it's printed or sent, and a `Recording` is what the buttons call a take.

The page uses Stet's look, tree_view, data_table, panes, undo, uploads and icons, and the widgets dialog, toasts, tabs, menus, tooltips, shortcuts and combobox. Dragging is tree_view's `movable`, since rows nest. diff_view isn't used for a Changed line. It's made for documents and files, and one short sentence, the same as in the actor's note, says what was recorded.
