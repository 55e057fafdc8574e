{
  "controllers": [
    { "id": 1, "shares": true },
    { "id": 2, "shares": true, "route": [1] },
    { "id": 3, "shares": true, "route": [1, 2], "waterings": [{ "starts_at": 0, "lasts": 30 }] },
    { "id": 4, "shares": true, "route": [1], "power_cuts": [{ "starts_at": 3, "lasts": 5 }] },
    { "id": 5 },
    { "id": 6, "shares": true, "route": [5] }
  ]
}
