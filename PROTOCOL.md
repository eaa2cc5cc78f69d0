# The two web services
Every call carries `Authorization: Bearer TOKEN`. A call that worked is answered with status 200 and
`{"state": "…"}`, and nothing else counts as a confirmation, not even a 202. After a 408, a 429, a 5xx
or no answer, the call may have worked, and may be sent again. Any other 4xx means that nothing was done.

A name in a path is percent-encoded, so `db@1` is sent as `db%401`.

Any request may arrive twice, or long after the runner gave up on it. So:
- Every call can be repeated, and a repeat changes nothing.
- The runner makes up a random ID each time that it pauses the services.
- A `DELETE` is final. It succeeds even for a name or an ID that the service has never seen, and the
  service remembers it, and answers any later `PUT` at or below that path with 410.

## Control
| Call | State | Meaning |
|-|-|-|
| `PUT /services/NAME/pauses/ID` | `paused` | The service has stopped writing. 404 if there's no such service. |
| `DELETE /services/NAME/pauses/ID` | `resumed` | This pause is over, or will never begin. |

A service stays paused until each of its pauses is deleted. So a late pause can't undo its resume,
and a late resume can't end a later pause.

## Storage
| Call | State | Meaning |
|-|-|-|
| `PUT /leases/ID` with `{"seconds": N}` | `open` | Snapshots with this ID may be taken for N seconds, from the first such call. |
| `DELETE /leases/ID` | `ended` | No more snapshots will be taken with this ID. |
| `PUT /volumes/NAME/snapshots/ID` | `taken` | The image is frozen. 410 if it doesn't exist and the lease isn't open. 404 if there's no such volume. |
| `PUT /volumes/NAME/snapshots/ID/copy` | `running`, `done` or `failed` | Starts the snapshot's one copy to backup storage, unless it has been started, and says how it stands. |
| `DELETE /volumes/NAME/snapshots/ID` | `deleted` | The snapshot is gone, and its copy isn't running. A copy that was done stays in backup storage. |

The lease keeps a late snapshot request from being carried out after the resume. Storage has to
freeze the image while the lease is open, or not at all. It times the lease by its own steady clock,
so the two machines needn't agree on the date.
