{
  "calendar": [
    {
      "kind": "freeze",
      "title": "Overnight settlement",
      "span": {
        "start": 30032760,
        "end": 30032940
      },
      "services": [
        "ledger"
      ]
    },
    {
      "kind": "approved_work",
      "title": "Card switch patching",
      "span": {
        "start": 30032400,
        "end": 30032580
      },
      "services": [
        "cards"
      ]
    }
  ],
  "requests": [
    {
      "number": 1,
      "plan": {
        "title": "Ledger release 7",
        "engineer": "Ann Okafor",
        "window": {
          "start": 30032520,
          "end": 30032880
        },
        "steps": [
          {
            "title": "Drain the payment queue",
            "minutes": 20,
            "services": [
              "payments"
            ],
            "check": {
              "text": "Queue depth is 0",
              "minutes": 5
            },
            "reversal": {
              "undo": {
                "text": "Reopen the queue",
                "minutes": 10
              }
            }
          },
          {
            "title": "Snapshot the ledger",
            "minutes": 25,
            "services": [
              "ledger"
            ],
            "check": {
              "text": "The snapshot mounts",
              "minutes": 5
            },
            "reversal": {
              "undo": {
                "text": "Nothing to undo",
                "minutes": 0
              }
            }
          },
          {
            "title": "Migrate the ledger schema",
            "minutes": 45,
            "services": [
              "ledger"
            ],
            "check": {
              "text": "Trial balance matches",
              "minutes": 15
            },
            "reversal": {
              "irreversible": {
                "text": "Restore the snapshot, and reconcile",
                "minutes": 60
              }
            }
          },
          {
            "title": "Deploy and reopen",
            "minutes": 15,
            "services": [
              "payments",
              "cards"
            ],
            "check": {
              "text": "A test payment settles",
              "minutes": 10
            },
            "reversal": {
              "undo": {
                "text": "Redeploy release 6",
                "minutes": 15
              }
            }
          }
        ]
      },
      "status": "draft"
    }
  ],
  "next_number": 2
}
