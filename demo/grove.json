{
  "release": { "image": "tmp/firmware.bin", "version": 2, "oldest_relayed": 2 },
  "office_allowance": 80,
  "allowance": 60,
  "controllers": [
    { "id": 1, "allowance": 10 },
    { "id": 2 },
    { "id": 3 },
    { "id": 4 },
    { "id": 5, "allowance": 10 },
    { "id": 6 }
  ]
}
