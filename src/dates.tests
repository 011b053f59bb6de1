import time
import ./samples { bounce, multipart, note, report, returned, with_either_ending }

fn utc(value: Str) -> Text { time.format(parse(value)) }

test utc {
  "Tue, 8 Dec 2026 09:00:00 +0000"                  => "2026-12-08T09:00:00.000Z"
  "Tue, 1 Dec 2026 23:30:00 -0500 (EST)"            => "2026-12-02T04:30:00.000Z"
  "Wed, 2 Dec 2026 05:29:59 +0530"                  => "2026-12-01T23:59:59.000Z"
  "2 Dec 2026 01:00 GMT"                            => "2026-12-02T01:00:00.000Z"
  "tue,01 DEC 26 20:00 pst"                         => "2026-12-02T04:00:00.000Z"
  "1 Dec 99 10:00 UT"                               => "1999-12-01T10:00:00.000Z"
  "1 Dec 126 10:00 -0000"                           => "2026-12-01T10:00:00.000Z"
  "1 Dec 2026 10:00 CET"                            => "2026-12-01T09:00:00.000Z"
  "29 Feb 2028 10:00 UTC"                           => "2028-02-29T10:00:00.000Z"
  "Fri, 1 Dec 2026 10:00 +0000"                     => "2026-12-01T10:00:00.000Z"
  "31 Dec 2016 23:59:60 +0000"                      => "2016-12-31T23:59:59.999Z"
  "31 Dec 9999 23:59:59 +0000"                      => "9999-12-31T23:59:59.000Z"
  "Tue , 1\tDec  2026 10 : 00 : 01 +0000"           => "2026-12-01T10:00:01.000Z"
  "(a, b)1(c)Dec 2026 10:(d)00(e (f: g))+0100(EST)" => "2026-12-01T09:00:00.000Z"
}

test "a zone is never guessed" {
  written = each("", " (EST)", " IST", " XYZ", " A")
  expect parse("Tue, 1 Dec 2026 10:00:00{written}") fails :no_zone
}

test "a Date that isn't RFC 5322's, or that never was, is unreadable" {
  expect parse(
    each(
      "",
      "yesterday",
      "1 Dec 2026",
      "1 Dec 2026 GMT",
      "1 Dec 2026 (EST)",
      "2026-12-01T10:00:00Z",
      "Dec 1 2026 10:00 +0000",
      "1 Dec 2026 10:00 +0000 or so",
      "1 Dec 2026 10:00 (EST",
      "29 Feb 2026 10:00 +0000",
      "1 Dec 2026 24:00 +0000",
      "1 Dec 2026 10:60 +0000",
      "1 Dec 2026 10:00 +0060",
      "1 Dec 2026 10:00 +2400",
      "1 Dec 0026 10:00 +0000",
      "31 Dec 9999 23:00 -0500",
    )
  ) fails :unreadable
}

const tuesday = "Date: Tue, 8 Dec 2026 09:00:00 +0000\n"
const monday = "Date: Mon, 2 Nov 2026 08:00:00 +0000\n"

fn with_inner_dates() -> Text {
  bounce("b", [monday + note, report("ann@x.org"), returned("{monday}\nNews.\n")])
}

test "the first Date in the outermost header is the bounce's" {
  opening = each("", "\u{feff}", "From MAILER-DAEMON Mon Nov  2 08:00:00 2026\n")
  header = each(
    "{tuesday}",
    "{tuesday}{monday}",
    "Resent-{monday}Subject: Old\n {monday}{tuesday}",
    "DATE : Tue, 8 Dec\n\t2026 09:00:00\n +0000\n",
  )

  mail = with_either_ending("{opening}{header}{with_inner_dates()}")
  expect time.format(sent_at(mail)) == "2026-12-08T09:00:00.000Z"
}

test "no other Date stands in for the bounce's own" {
  expect sent_at(with_inner_dates()) fails :missing
  expect sent_at(multipart("mixed", "w", [tuesday + with_inner_dates()])) fails :missing
  expect sent_at(each("Date:\n", "Date: soon\n") + tuesday + with_inner_dates()) fails :unreadable
}
