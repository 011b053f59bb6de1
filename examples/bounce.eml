From: MAILER-DAEMON@mx.example.net (Mail Delivery System)
To: list-bounces@lists.example.org
Date: Wed, 6 Jan 2027 09:00:05 +0000
Subject: Undelivered Mail Returned to Sender
MIME-Version: 1.0
Content-Type: multipart/report; report-type=delivery-status;
	boundary="4F2A.1799229600/mx.example.net"

This is a MIME-encapsulated message.

--4F2A.1799229600/mx.example.net
Content-Type: text/plain; charset=us-ascii

Your message could not be delivered to one or more recipients.

--4F2A.1799229600/mx.example.net
Content-Type: message/delivery-status

Reporting-MTA: dns; mx.example.net
Arrival-Date: Wed, 6 Jan 2027 09:00:00 +0000

Final-Recipient: rfc822; ann@example.com
Original-Recipient: rfc822;ann@example.org
Action: failed
Status: 5.1.1
Remote-MTA: dns; mail.example.com
Diagnostic-Code: smtp; 550 5.1.1 <ann@example.com>: Recipient address
    rejected: User unknown

Final-Recipient: rfc822; bob@example.com
Action: delayed
Status: 4.2.2 (mailbox full)
Will-Retry-Until: Mon, 11 Jan 2027 09:00:00 +0000

--4F2A.1799229600/mx.example.net
Content-Type: message/rfc822

From: MAILER-DAEMON@old.example.net
Subject: An earlier bounce, which was sent on to the list
MIME-Version: 1.0
Content-Type: multipart/report; report-type=delivery-status; boundary=inner

--inner

Your message could not be delivered.

--inner
Content-Type: message/delivery-status

Reporting-MTA: dns; old.example.net

Final-Recipient: rfc822; carol@example.com
Action: failed
Status: 5.1.1

--inner--

--4F2A.1799229600/mx.example.net--
