# Notes

## Open questions about the spec
- **Is mail failed if the server gave up after a temporary error** (`Action: failed` with a 4.x.x
  status)? RFC 3464 says that it is, since nobody will try again, so it's reported as failed. The
  record's `status_class` is `temporary`, so that a list can choose to keep that person.
- **Is a report the bounce's own if it's nested, but isn't marked as part of a returned message?**
  Where that can't be told, it isn't read. A missed bounce costs less than a dropped subscriber.

## Rules that must always hold
1. A report inside the returned message is never taken for the bounce's own, even if the bounce
   has none.
2. Mail that's merely delayed is never reported as failed.
3. A field that's folded across several lines comes out whole.
4. Each recipient gets one record, which has their own fields and nobody else's.
5. If a bounce can't be read, or only part of it can, I'm told, and the other bounces are still read.
