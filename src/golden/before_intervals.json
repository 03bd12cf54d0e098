{
  "plan": {
    "name": "offers",
    "checkpoints": [
      "2024-01-10",
      "2024-01-17",
      "2024-01-24"
    ],
    "planned_users": 180,
    "observation_days": 7,
    "treatment_share": 0.5,
    "false_alarm_rate": 0.05,
    "benefit_spending": "obrien_fleming",
    "harm_spending": "pocock",
    "primary": {
      "name": "spend",
      "better": "higher"
    },
    "guardrails": [
      {
        "name": "calls",
        "better": "lower"
      }
    ]
  },
  "checkpoints": [
    {
      "date": "2024-01-10",
      "recorded_on": "2024-02-01",
      "users": {
        "control": 30,
        "treatment": 30
      },
      "analysis": {
        "boundaries": {
          "benefit": 3.710302873281762,
          "harm": -2.5326370462425984
        },
        "false_alarm_spent": 0.011424316348107137,
        "primary": {
          "measure": "spend",
          "effect": {
            "control_mean": 30.7,
            "treatment_mean": 33.7,
            "standard_error": 1.5336526319477386,
            "z": 1.9561144013361098,
            "variance_removed": 0
          }
        },
        "guardrails": [
          {
            "measure": "calls",
            "effect": {
              "control_mean": 0.7333333333333333,
              "treatment_mean": 1,
              "standard_error": 0.20974381288446747,
              "z": -1.27139229042982,
              "variance_removed": 0
            }
          }
        ]
      },
      "decision": "continue",
      "fingerprint": {
        "digest": "4c8a2f8ff4933dbd",
        "sample": {
          "u0": "control",
          "u1": "treatment",
          "u2": "control",
          "u3": "treatment",
          "u4": "control",
          "u5": "treatment",
          "u6": "control",
          "u7": "treatment",
          "u8": "control",
          "u9": "treatment",
          "u10": "control",
          "u11": "treatment",
          "u12": "control",
          "u13": "treatment",
          "u14": "control",
          "u15": "treatment",
          "u16": "control",
          "u17": "treatment",
          "u18": "control",
          "u19": "treatment",
          "u20": "control",
          "u21": "treatment",
          "u22": "control",
          "u23": "treatment",
          "u24": "control",
          "u25": "treatment",
          "u26": "control",
          "u27": "treatment",
          "u28": "control",
          "u29": "treatment",
          "u30": "control",
          "u31": "treatment",
          "u32": "control",
          "u33": "treatment",
          "u34": "control",
          "u35": "treatment",
          "u36": "control",
          "u37": "treatment",
          "u38": "control",
          "u39": "treatment",
          "u40": "control",
          "u41": "treatment",
          "u42": "control",
          "u43": "treatment",
          "u44": "control",
          "u45": "treatment",
          "u46": "control",
          "u47": "treatment",
          "u48": "control",
          "u49": "treatment",
          "u50": "control",
          "u51": "treatment",
          "u52": "control",
          "u53": "treatment",
          "u54": "control",
          "u55": "treatment",
          "u56": "control",
          "u57": "treatment",
          "u58": "control",
          "u59": "treatment"
        },
        "outcomes": {
          "u0": "b7232b9963dee7ed",
          "u1": "5e248014afddca86",
          "u2": "ae090d28a3c534fd",
          "u3": "5c05bceda044854f",
          "u4": "e25f66fb0c242017",
          "u5": "e49651c6a03e38da",
          "u6": "bedd16fe336cbcdd",
          "u7": "76d429caecde471b",
          "u8": "8b42da7bb48bccf9",
          "u9": "789a0f82f41c5f91",
          "u10": "0d8505bcb4ddfdd0",
          "u11": "0c4c9e1ab7fc76fe",
          "u12": "4c74827bc9a74dea",
          "u13": "e21fb851a5400185",
          "u14": "d2eb8bf3e93d5823",
          "u15": "46d5410977f3d2cd",
          "u16": "345e2a271bd22756",
          "u17": "9f65fec3f1d5d99b",
          "u18": "f2b2739302fc56cb",
          "u19": "7b770b9d47cb5284",
          "u20": "6d7a0cf4872a75ad",
          "u21": "116a0f0202635a51",
          "u22": "7b218dfe583ad0cd",
          "u23": "ca029fcecd5249ad",
          "u24": "cfe3a9ba67ff4ab2",
          "u25": "02284683e96f1b60",
          "u26": "e5b13f6639c906ff",
          "u27": "3632673d4de785e0",
          "u28": "efb88532e3d33b44",
          "u29": "abf5fac7ba4d0a69",
          "u30": "e4d596e2405d9742",
          "u31": "3af51ee6efe7d921",
          "u32": "052cf774cb8f0bcc",
          "u33": "3bfbfeffad89ea22",
          "u34": "1ef1a903542da29a",
          "u35": "3e4aa150aaa997c7",
          "u36": "d25737d6a946d873",
          "u37": "74febb28c967e53f",
          "u38": "abfeb4ccbbac274d",
          "u39": "52e355e884abb0f0",
          "u40": "23614d57f8dd77e8",
          "u41": "064a6e4d86085d11",
          "u42": "f42a8b5c5de7c356",
          "u43": "414ced4d03b87d77",
          "u44": "412e0db64e2b27cc",
          "u45": "3ad3423a07928405",
          "u46": "41641896bbc0c176",
          "u47": "a64c94e4cfdf08ab",
          "u48": "6f9a1244f394254e",
          "u49": "307da7552f8ff740",
          "u50": "72ee7085ea44644c",
          "u51": "df2451010429460f",
          "u52": "704d6ae3a1eec611",
          "u53": "1aa04ca2662f51bd",
          "u54": "3cddf18defaa7b30",
          "u55": "4ab904151b4f1b30",
          "u56": "fe648c1dc1945538",
          "u57": "7faad9dfcead3903",
          "u58": "29b5da76fe101c18",
          "u59": "724a69e642e272a9"
        }
      }
    }
  ]
}
