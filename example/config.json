{
  "domain": "corp.test",
  "mailboxes": {
    "ann": { "quota_bytes": 100000000 },
    "bob": { "quota_bytes": 100000000 },
    "cat": { "quota_bytes": 0 }
  },
  "aliases": {
    "all": ["dev", "ops"],
    "dev": ["ann", "bob"],
    "ops": ["bob", "cat", "all"],
    "postmaster": ["ann"]
  }
}
