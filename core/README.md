# Reading the code

Cards that have the same possible owners, and count the same toward the same limits, form a *group*. Dealing goes a *step* at a time, and each step gives one hand its share of one group. All that matters between steps is how many cards or points have counted toward each hand's size and each limit. Those counts are packed into a *state*, and dynamic programming finds the number of ways to finish from each state. An index then picks a path through the states, and a choice of cards at each step.

Begin with ../deals.stet, and then `Graph.new` in graph.stet and `group_cards` in grouping.stet, which call the stages in order. `stet doc FILE --code` prints a file without its claims and proofs.

## The code that runs, in reading order

**1. Recording evidence**

| File | What it does |
|-|-|
| cards.stet, scales.stet | Sets of cards, and what they're worth |
| evidence.stet | Records each fact, and refuses a card that a hand can't have |
| meaning.stet | Says what it is for a deal to fit. It's the one file here that doesn't run |

**2. From evidence to groups**

| File | What it does |
|-|-|
| grouping.stet | Calls the rest of these, and last keeps each hand out of the cards that a limit bars |
| holdings.stet | Closes full hands, and tells the known cards from the contested ones |
| open_limits.stet | Works out what each size and limit asks of the contested cards, or blames it |
| limits.stet | Combines and sorts limits, and says what each order is for |
| groups.stet | Splits the contested cards into groups |
| order.stet | Chooses the order in which groups are dealt |

**3. Counting**

| File | What it does |
|-|-|
| graph.stet | Calls the rest of these, and keeps the result |
| plan.stet, steps.stet | Turns the groups into steps |
| fields.stet, counters.stet | Gives each limit its bits of a state, and follows its count |
| paths.stet | Defines the graph's nodes and edges |
| explore.stet | Finds every state that dealing can reach |
| states.stet, moves.stet, edges.stet | Does that for a row of states at a time |
| totals.stet | Counts the ways to finish from each edge |

**4. Odds and indexes**

| File | What it does |
|-|-|
| odds.stet | Works out every card's odds |
| subsets.stet | Numbers the ways to choose some cards |
| indexes.stet | Turns a deal into its index |

**5. Drawing**

| File | What it does |
|-|-|
| dealer.stet | Turns indexes into deals, by a list of them all, by routes or by walks |
| uniform.stet | Draws an index |
| cells.stet | Keeps many deals in one list |
| walks.stet | Follows an index through the graph, which works for any evidence |
| routes.stet, prefixes.stet, fractions.stet | Lists the paths if there are few, so that a draw goes straight to its own |
| patterns.stet | Finds a choice of cards from its rank, as a pattern of bits |
| layout.stet, places.stet, spreading.stet | Turns those patterns into cards |

## The proofs

Every lemma is in proofs/, and nothing there is compiled. Most of its files are a part of the module that has the same name here. Four are modules of their own, which reason about the whole graph:

| File | What it shows |
|-|-|
| proofs/ways.stet | Which index each deal has |
| proofs/numbering.stet | That each index has exactly one deal |
| proofs/turns.stet | How each hand comes by its cards |
| proofs/chances.stet | That a group's cards have the same odds |
