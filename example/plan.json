{
  "name": "round-ups",
  "checkpoints": ["2026-11-16", "2026-11-23", "2026-11-30"],
  "planned_users": 210,
  "observation_days": 7,
  "primary": {"name": "saved", "better": "higher", "before": "saved_before"},
  "guardrails": [{"name": "support_calls", "better": "lower"}]
}
