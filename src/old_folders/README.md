# Old folders
Every folder that courier has ever written still opens. There are three old kinds, each named for the change that ended it, and the code here is only for them. **A folder of one kind also needs all that's listed for the kinds below it.**

Only a snapshot can be in an old format. The changes after it are applied as today's are, though the oldest ones can leave strays.

## Before moves
A backlog didn't follow its subscription, and any account could use any address. The last commit that wrote these is 433df31.

| The folder may have | The code for that | Its tests |
|-|-|-|
| Pending deliveries at an address that their subscription has left | strays.stet, which `Dispatcher.new` calls at every start | strays.tests |
| Two accounts at one address, until one of them leaves | `Addresses` keeps several accounts for an address, a `Turn` is for the account whose delivery is first, and `Dispatcher.hold` refuses both accounts | `World.new` in ../model.tests |
| No `Ledger.left_posts` | Its default, which is empty | |

## Before recovers
There were no holds or recovers, so nothing recorded whether a backlog's first delivery had been tried. The last commit that wrote these is f114838.

| The folder may have | The code for that | Its tests |
|-|-|-|
| No `Endpoint.front` | Its default, `:unrecorded`, for which unrecorded.stet makes a guess. An endpoint is saved with that value until its first delivery changes or is posted, so today's snapshots can have it too | unrecorded.tests |
| No `Ledger.holds` | Its default, which is empty | |

## Before numbering
The order of the history was the order of its Maps, and the snapshot was version 1. The last commit that wrote these is c38a4a5.

| The folder may have | The code for that | Its tests |
|-|-|-|
| A version 1 snapshot, with no numbers, tallies or `Ledger.aging` | unnumbered.stet, which works them out as the snapshot is read | unnumbered.tests |
| No `number` in an `Accepted`, a `Delivery` or an `Endpoint`, and no `Accepted.deliveries` | Their default of 0, which lets them be read until that upgrade sets them | unnumbered.tests |
| No `Ledger.keep` or `Ledger.receipts` | Their defaults, which are three days and empty | ../scenes/keep.tests, for the three days |

saved/, at the top of the project, has every layout that has been accepted, and `stet check` refuses a change that couldn't read one of them.
