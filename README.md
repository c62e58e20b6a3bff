# Who Shares the Buffering
Collects video players' reports over UDP, and answers the support desk over TCP.
