DRAWING

                                              ╔ Opening ═══════════════════════════════════════════╗
                                              ║       ┌─────────────┐        ┌─────────────┐       ║
                                              ║       │ ● LISTEN ?7 ├─ SYN ─►│ SYN-RCVD ?7 │       ║
                      ╭ listen ───────────────╫──────►│             │        │             │       ║
         ┌────────────┴┐                      ║       └─────────────┘        │             ├───╮   ║
         │ ● CLOSED ?7 │◄──── close ──────────╢                              └────────────┬┘  ACK  ║
         │             ├─ connect ────────────╫────────╮                      ▲           │    │   ║
    ╭───►│             │◄─ ACK ╮              ║        │                      │         close  │   ║
    │    └─────────────┘       │              ║        ▼                      │           │    │   ║
    │                 ▲        │              ║       ┌─────────────┐         │           │    │   ║
    │                RST       │              ║       │ SYN-SENT ?6 ├─ SYN ───╯           │    │   ║
    │                 │        │              ║       │             │                     │    │   ║
    │                 │        │              ║       └────────────┬┘                     │    │   ║
    │                 │        │              ╚════════════════════╪══════════════════════╪════╪═══╝
    │                 │        │                                   │                      │    │
    │                 │        │                                SYN+ACK                   │    │
    │                 │        │                                   │                      │    │
    │                 │        │                                   │                      │    │
    │                 │        │                                   │                      │    │
    │                 │        │                                   │                      │    │
 timeout              │        │                                   │                      ╰────┼─╮
    │                 │        │                                   │                           │ │
    │ ╔ Synchronized ═╧════════╪═══════════════════════════════════╪═══════════════════════════╪═╪═══╗
    │ ║       ╔ Passive close ═╪═════════════════════════════════╗ │      ┌──────────────────┐ │ │   ║
    │ ║       ║   ┌────────────┴┐          ┌─────────────────┐   ║ ╰─────►│ ● ESTABLISHED ?6 │◄╯ │   ║
    │ ║       ║   │ LAST-ACK ?7 │◄─ close ─┤ ● CLOSE-WAIT ?7 │   ║◄─ FIN ─┤                  │   │   ║
    │ ║       ║   │             │          └─────────────────┘   ║        │                  │   │   ║
    │ ║       ║   └─────────────┘                                ║        └┬─────────────────┘   │   ║
    │ ║       ╚══════════════════════════════════════════════════╝         │                     │   ║
    │ ║                                                                    │                     │   ║
    │ ║                                                         ╭──────────┼─────────────────────╯   ║
    │ ║                                                         ▼          │                         ║
    │ ║       ╔ Active close ════════════════════════════════════╗         │                         ║
    │ ║       ║ close: ignored                                   ║◄─ close ╯                         ║
    │ ║       ║   ┌───────────────┐        ┌─────────────────┐   ║                                   ║
    │ ║       ║   │ FIN-WAIT-2 ?6 │◄─ ACK ─┤ ● FIN-WAIT-1 ?5 │   ║                                   ║
    │ ║       ║   │               │        │                 │   ║                                   ║
    │ ║       ║   └───────┬───────┘        └────────┬────────┘   ║                                   ║
    │ ║       ║           │                         │            ║                                   ║
    │ ║       ║           │                         │            ║                                   ║
    │ ║       ║          FIN                       FIN           ║                                   ║
    │ ║       ║           ▼                         ▼            ║                                   ║
    │ ║       ║   ┌──────────────┐           ┌────────────┐      ║                                   ║
    ╰─╫───────╫───┤ TIME-WAIT ?6 │◄──── ACK ─┤ CLOSING ?6 │      ║                                   ║
      ║       ║   │              │           │            │      ║                                   ║
      ║       ║   └──────────────┘           └────────────┘      ║                                   ║
      ║       ╚══════════════════════════════════════════════════╝                                   ║
      ╚══════════════════════════════════════════════════════════════════════════════════════════════╝

● start state   ?2 two unanswered events   ✗ competing arrow

TABLE

State        Event    Result         Arrow from
CLOSED       listen   → LISTEN       CLOSED
CLOSED       connect  → SYN-SENT     CLOSED
CLOSED       close    ? unanswered
CLOSED       SYN      ? unanswered
CLOSED       SYN+ACK  ? unanswered
CLOSED       ACK      ? unanswered
CLOSED       FIN      ? unanswered
CLOSED       RST      ? unanswered
CLOSED       timeout  ? unanswered
LISTEN       listen   ? unanswered
LISTEN       connect  ? unanswered
LISTEN       close    → CLOSED       Opening
LISTEN       SYN      → SYN-RCVD     LISTEN
LISTEN       SYN+ACK  ? unanswered
LISTEN       ACK      ? unanswered
LISTEN       FIN      ? unanswered
LISTEN       RST      ? unanswered
LISTEN       timeout  ? unanswered
SYN-SENT     listen   ? unanswered
SYN-SENT     connect  ? unanswered
SYN-SENT     close    → CLOSED       Opening
SYN-SENT     SYN      → SYN-RCVD     SYN-SENT
SYN-SENT     SYN+ACK  → ESTABLISHED  SYN-SENT
SYN-SENT     ACK      ? unanswered
SYN-SENT     FIN      ? unanswered
SYN-SENT     RST      ? unanswered
SYN-SENT     timeout  ? unanswered
SYN-RCVD     listen   ? unanswered
SYN-RCVD     connect  ? unanswered
SYN-RCVD     close    → FIN-WAIT-1   SYN-RCVD
SYN-RCVD     SYN      ? unanswered
SYN-RCVD     SYN+ACK  ? unanswered
SYN-RCVD     ACK      → ESTABLISHED  SYN-RCVD
SYN-RCVD     FIN      ? unanswered
SYN-RCVD     RST      ? unanswered
SYN-RCVD     timeout  ? unanswered
ESTABLISHED  listen   ? unanswered
ESTABLISHED  connect  ? unanswered
ESTABLISHED  close    → FIN-WAIT-1   ESTABLISHED
ESTABLISHED  SYN      ? unanswered
ESTABLISHED  SYN+ACK  ? unanswered
ESTABLISHED  ACK      ? unanswered
ESTABLISHED  FIN      → CLOSE-WAIT   ESTABLISHED
ESTABLISHED  RST      → CLOSED       Synchronized
ESTABLISHED  timeout  ? unanswered
CLOSE-WAIT   listen   ? unanswered
CLOSE-WAIT   connect  ? unanswered
CLOSE-WAIT   close    → LAST-ACK     CLOSE-WAIT
CLOSE-WAIT   SYN      ? unanswered
CLOSE-WAIT   SYN+ACK  ? unanswered
CLOSE-WAIT   ACK      ? unanswered
CLOSE-WAIT   FIN      ? unanswered
CLOSE-WAIT   RST      → CLOSED       Synchronized
CLOSE-WAIT   timeout  ? unanswered
LAST-ACK     listen   ? unanswered
LAST-ACK     connect  ? unanswered
LAST-ACK     close    ? unanswered
LAST-ACK     SYN      ? unanswered
LAST-ACK     SYN+ACK  ? unanswered
LAST-ACK     ACK      → CLOSED       LAST-ACK
LAST-ACK     FIN      ? unanswered
LAST-ACK     RST      → CLOSED       Synchronized
LAST-ACK     timeout  ? unanswered
FIN-WAIT-1   listen   ? unanswered
FIN-WAIT-1   connect  ? unanswered
FIN-WAIT-1   close    ignored        Active close
FIN-WAIT-1   SYN      ? unanswered
FIN-WAIT-1   SYN+ACK  ? unanswered
FIN-WAIT-1   ACK      → FIN-WAIT-2   FIN-WAIT-1
FIN-WAIT-1   FIN      → CLOSING      FIN-WAIT-1
FIN-WAIT-1   RST      → CLOSED       Synchronized
FIN-WAIT-1   timeout  ? unanswered
FIN-WAIT-2   listen   ? unanswered
FIN-WAIT-2   connect  ? unanswered
FIN-WAIT-2   close    ignored        Active close
FIN-WAIT-2   SYN      ? unanswered
FIN-WAIT-2   SYN+ACK  ? unanswered
FIN-WAIT-2   ACK      ? unanswered
FIN-WAIT-2   FIN      → TIME-WAIT    FIN-WAIT-2
FIN-WAIT-2   RST      → CLOSED       Synchronized
FIN-WAIT-2   timeout  ? unanswered
CLOSING      listen   ? unanswered
CLOSING      connect  ? unanswered
CLOSING      close    ignored        Active close
CLOSING      SYN      ? unanswered
CLOSING      SYN+ACK  ? unanswered
CLOSING      ACK      → TIME-WAIT    CLOSING
CLOSING      FIN      ? unanswered
CLOSING      RST      → CLOSED       Synchronized
CLOSING      timeout  ? unanswered
TIME-WAIT    listen   ? unanswered
TIME-WAIT    connect  ? unanswered
TIME-WAIT    close    ignored        Active close
TIME-WAIT    SYN      ? unanswered
TIME-WAIT    SYN+ACK  ? unanswered
TIME-WAIT    ACK      ? unanswered
TIME-WAIT    FIN      ? unanswered
TIME-WAIT    RST      → CLOSED       Synchronized
TIME-WAIT    timeout  → CLOSED       TIME-WAIT

PROBLEMS

CLOSED doesn't answer close
CLOSED doesn't answer SYN
CLOSED doesn't answer SYN+ACK
CLOSED doesn't answer ACK
CLOSED doesn't answer FIN
CLOSED doesn't answer RST
CLOSED doesn't answer timeout
LISTEN doesn't answer listen
LISTEN doesn't answer connect
LISTEN doesn't answer SYN+ACK
LISTEN doesn't answer ACK
LISTEN doesn't answer FIN
LISTEN doesn't answer RST
LISTEN doesn't answer timeout
SYN-SENT doesn't answer listen
SYN-SENT doesn't answer connect
SYN-SENT doesn't answer ACK
SYN-SENT doesn't answer FIN
SYN-SENT doesn't answer RST
SYN-SENT doesn't answer timeout
SYN-RCVD doesn't answer listen
SYN-RCVD doesn't answer connect
SYN-RCVD doesn't answer SYN
SYN-RCVD doesn't answer SYN+ACK
SYN-RCVD doesn't answer FIN
SYN-RCVD doesn't answer RST
SYN-RCVD doesn't answer timeout
ESTABLISHED doesn't answer listen
ESTABLISHED doesn't answer connect
ESTABLISHED doesn't answer SYN
ESTABLISHED doesn't answer SYN+ACK
ESTABLISHED doesn't answer ACK
ESTABLISHED doesn't answer timeout
CLOSE-WAIT doesn't answer listen
CLOSE-WAIT doesn't answer connect
CLOSE-WAIT doesn't answer SYN
CLOSE-WAIT doesn't answer SYN+ACK
CLOSE-WAIT doesn't answer ACK
CLOSE-WAIT doesn't answer FIN
CLOSE-WAIT doesn't answer timeout
LAST-ACK doesn't answer listen
LAST-ACK doesn't answer connect
LAST-ACK doesn't answer close
LAST-ACK doesn't answer SYN
LAST-ACK doesn't answer SYN+ACK
LAST-ACK doesn't answer FIN
LAST-ACK doesn't answer timeout
FIN-WAIT-1 doesn't answer listen
FIN-WAIT-1 doesn't answer connect
FIN-WAIT-1 doesn't answer SYN
FIN-WAIT-1 doesn't answer SYN+ACK
FIN-WAIT-1 doesn't answer timeout
FIN-WAIT-2 doesn't answer listen
FIN-WAIT-2 doesn't answer connect
FIN-WAIT-2 doesn't answer SYN
FIN-WAIT-2 doesn't answer SYN+ACK
FIN-WAIT-2 doesn't answer ACK
FIN-WAIT-2 doesn't answer timeout
CLOSING doesn't answer listen
CLOSING doesn't answer connect
CLOSING doesn't answer SYN
CLOSING doesn't answer SYN+ACK
CLOSING doesn't answer FIN
CLOSING doesn't answer timeout
TIME-WAIT doesn't answer listen
TIME-WAIT doesn't answer connect
TIME-WAIT doesn't answer SYN
TIME-WAIT doesn't answer SYN+ACK
TIME-WAIT doesn't answer ACK
TIME-WAIT doesn't answer FIN
