# Branching Dialogue Outline

A web page, with no server, for outlining a game's conversations. It carries the story's facts down every branch, and finds dead ends, lines that can never be heard and lines that mention something too early. It opens on a sample that has one of each.

It's written in Stet, whose pages are experimental, and has only been tried in Chromium.

    stet run --watch    # serves the page
    stet test           # runs the tests, which need Chromium
    stet prove          # proves the claims
    stet release        # writes the site to site/dist

## Using it

- **Write.** Click a row to edit it. Add lines, replies, jumps, endings and scenes from the bar above the outline, and drag a row to move its branch. Enter starts the next line, and Ctrl+Enter a reply.
- **Read the lanes.** Each fact has one beside the outline. It's solid where the fact is always true on arrival, broken where it's sometimes true, a hairline where it never is, and missing where no route arrives.
- **Play.** Watch a sample route to a problem, or choose the replies yourself. A fact that's sometimes true has a route for each side.
- **Record.** Each character has a script to download as text or CSV. It gives each line's identifier and direction, and all the lines that can come just before it.
- **Keep it.** The browser keeps one story, saved at each change. The Story menu saves and opens files.

## How a conversation plays

The brief leaves these open, so they're this page's decisions.

- It starts in the first scene with every fact false, and reads downward. A row whose requirements aren't met is skipped, with all that's under it.
- Replies that are next to each other form a menu. After the chosen reply's branch, it goes on below the menu.
- A scene is left by an ending, or by a jump to a scene further down. It's a **dead end** if a scene runs out, a menu offers nothing, or a jump's scene has been deleted or moved above it.
- A line or a reply mentions a fact if it has one of the fact's cue words, where `pierście*` takes any ending. The writer can add or dismiss a mention on any of them. A mention is **too early** if it can be heard while the fact is false, unless that row sets the fact. A fact that has been cleared again counts as false.
- An **unreachable** row has no route to play, so the page plays one that passes it over, if any gets that far. Rows that it cuts off are listed with it. Such lines stay in the script, with a warning.
- Replies are recorded by "Player". Names that differ only in case or outer spaces are one character.
- A story has up to ten facts. With all 1,024 combinations in play across 1,000 rows, adding a row takes about a second. Typing doesn't repeat the search.

## The rules that it keeps

These are **proved** for every story, on calls that return. A route is as `is_route` in site/src/rules/flow.stet defines it.

| Rule | Where, in site/src/rules |
|-|-|
| A sample route starts at the top, takes only legal steps, and ends with what it's meant to show. There's one whenever that can happen. | `sample_route` in evidence.stet |
| Someone who picks a route's replies gets the same rows, with the same facts. Only its last row can be a locked reply. | `plays_as_shown` in playing.stet |
| A row is called unreachable if, and only if, no reachable set of facts permits it. | `problems_at` in problems.stet |
| A dead end, or a mention that's too early, is reported for a row if, and only if, some route runs into it. | `problems_at` |
| "Always", "sometimes" and "never" are exact, over all routes. | `truth_on_arrival` in evidence.stet |
| Each line is in its character's part once, and in no other. | `parts_of` in script.stet |
| No two rows share an identifier. A move loses and adds no row, and changes no row's identifier or content. Deleting or undoing doesn't free an identifier. | story.stet |

These are **only tested**:

- That the nesting is read as described above (wiring.stet), which the proofs about routes build on. It's compared with a separate, plain reading of generated outlines. It is proved to lead only downward, and to keep what each row requires and sets.
- What counts as a dead end or as too early, since the claims use the code's own definitions.
- Finding cue words, telling characters apart, and grouping problems into the list.
- That a move is accepted, and lands where it was meant to.
- Turning a part into a script, with its lead-ins and counts, and writing the files.
- All that the page draws and does, including saving and Undo. Page tests read back the lanes, problems, routes and downloads, and play each of the sample's routes by hand.

## The code

site/src/rules has plain functions and their claims, site/src/state has the vars, and site/src/views draws them. The page tests are in site/src.

It uses Stet's look, tree_view, data_table, panes, undo, uploads and icons, and the widgets dialog, toasts, tabs, menus, tooltips, shortcuts and combobox. Dragging is tree_view's `movable`, since rows nest. No part that fits was passed over for code written by hand.
