{
  "plan": {
    "name": "round-ups",
    "checkpoints": [
      "2026-11-16",
      "2026-11-23",
      "2026-11-30"
    ],
    "planned_users": 210,
    "observation_days": 7,
    "treatment_share": 0.5,
    "false_alarm_rate": 0.05,
    "benefit_spending": "obrien_fleming",
    "harm_spending": "pocock",
    "primary": {
      "name": "saved",
      "better": "higher",
      "before": "saved_before"
    },
    "guardrails": [
      {
        "name": "support_calls",
        "better": "lower"
      }
    ]
  },
  "checkpoints": [
    {
      "date": "2026-11-16",
      "recorded_on": "2027-01-08",
      "users": {
        "control": 33,
        "treatment": 37
      },
      "analysis": {
        "boundaries": {
          "benefit": 3.710302873281762,
          "harm": -2.5326370462425984
        },
        "false_alarm_spent": 0.011424316348107137,
        "primary": {
          "measure": "saved",
          "effect": {
            "control_mean": 39.58108455326954,
            "treatment_mean": 46.922005668705545,
            "standard_error": 2.2032562991403206,
            "z": 3.3318507330719203,
            "variance_removed": 0.7915585202754489
          }
        },
        "guardrails": [
          {
            "measure": "support_calls",
            "effect": {
              "control_mean": 0.24242424242424243,
              "treatment_mean": 0.13513513513513514,
              "standard_error": 0.09479293231903446,
              "z": 1.1318260197713452,
              "variance_removed": 0
            }
          }
        ]
      },
      "decision": "continue"
    },
    {
      "date": "2026-11-23",
      "recorded_on": "2027-01-08",
      "users": {
        "control": 61,
        "treatment": 79
      },
      "analysis": {
        "boundaries": {
          "benefit": 2.5114263037685305,
          "harm": -2.56416817731224
        },
        "false_alarm_spent": 0.025132952012500053,
        "primary": {
          "measure": "saved",
          "effect": {
            "control_mean": 38.63750057170663,
            "treatment_mean": 43.80965145728981,
            "standard_error": 1.5268670334444951,
            "z": 3.3874271775422407,
            "variance_removed": 0.7894245647115736
          }
        },
        "guardrails": [
          {
            "measure": "support_calls",
            "effect": {
              "control_mean": 0.26229508196721313,
              "treatment_mean": 0.12658227848101267,
              "standard_error": 0.06813490471695463,
              "z": 1.991824954477845,
              "variance_removed": 0
            }
          }
        ]
      },
      "decision": "stop_for_benefit"
    }
  ]
}
