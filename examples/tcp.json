{
  "events": [
    "listen",
    "connect",
    "close",
    "SYN",
    "SYN+ACK",
    "ACK",
    "FIN",
    "RST",
    "timeout"
  ],
  "states": [
    {
      "name": "CLOSED",
      "column": 0,
      "row": 0
    },
    {
      "name": "Opening",
      "column": 1,
      "row": 0
    },
    {
      "name": "LISTEN",
      "inside": "Opening",
      "column": 0,
      "row": 0
    },
    {
      "name": "SYN-SENT",
      "inside": "Opening",
      "column": 0,
      "row": 1
    },
    {
      "name": "SYN-RCVD",
      "inside": "Opening",
      "column": 1,
      "row": 0
    },
    {
      "name": "Synchronized",
      "column": 0,
      "row": 1
    },
    {
      "name": "ESTABLISHED",
      "inside": "Synchronized",
      "column": 1,
      "row": 0
    },
    {
      "name": "Passive close",
      "inside": "Synchronized",
      "column": 0,
      "row": 0
    },
    {
      "name": "CLOSE-WAIT",
      "inside": "Passive close",
      "column": 1,
      "row": 0
    },
    {
      "name": "LAST-ACK",
      "inside": "Passive close",
      "column": 0,
      "row": 0
    },
    {
      "name": "Active close",
      "inside": "Synchronized",
      "column": 0,
      "row": 1
    },
    {
      "name": "FIN-WAIT-1",
      "inside": "Active close",
      "column": 1,
      "row": 0
    },
    {
      "name": "FIN-WAIT-2",
      "inside": "Active close",
      "column": 0,
      "row": 0
    },
    {
      "name": "CLOSING",
      "inside": "Active close",
      "column": 1,
      "row": 1
    },
    {
      "name": "TIME-WAIT",
      "inside": "Active close",
      "column": 0,
      "row": 1
    }
  ],
  "arrows": [
    {
      "from": "CLOSED",
      "event": "listen",
      "to": "LISTEN"
    },
    {
      "from": "CLOSED",
      "event": "connect",
      "to": "SYN-SENT"
    },
    {
      "from": "Opening",
      "event": "close",
      "to": "CLOSED"
    },
    {
      "from": "LISTEN",
      "event": "SYN",
      "to": "SYN-RCVD"
    },
    {
      "from": "SYN-SENT",
      "event": "SYN",
      "to": "SYN-RCVD"
    },
    {
      "from": "SYN-SENT",
      "event": "SYN+ACK",
      "to": "ESTABLISHED"
    },
    {
      "from": "SYN-RCVD",
      "event": "ACK",
      "to": "ESTABLISHED"
    },
    {
      "from": "SYN-RCVD",
      "event": "close",
      "to": "Active close"
    },
    {
      "from": "Synchronized",
      "event": "RST",
      "to": "CLOSED"
    },
    {
      "from": "ESTABLISHED",
      "event": "FIN",
      "to": "Passive close"
    },
    {
      "from": "ESTABLISHED",
      "event": "close",
      "to": "Active close"
    },
    {
      "from": "CLOSE-WAIT",
      "event": "close",
      "to": "LAST-ACK"
    },
    {
      "from": "LAST-ACK",
      "event": "ACK",
      "to": "CLOSED"
    },
    {
      "from": "Active close",
      "event": "close"
    },
    {
      "from": "FIN-WAIT-1",
      "event": "ACK",
      "to": "FIN-WAIT-2"
    },
    {
      "from": "FIN-WAIT-1",
      "event": "FIN",
      "to": "CLOSING"
    },
    {
      "from": "FIN-WAIT-2",
      "event": "FIN",
      "to": "TIME-WAIT"
    },
    {
      "from": "CLOSING",
      "event": "ACK",
      "to": "TIME-WAIT"
    },
    {
      "from": "TIME-WAIT",
      "event": "timeout",
      "to": "CLOSED"
    }
  ]
}
