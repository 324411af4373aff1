{
  "zones": [
    {
      "name": "example.com",
      "name_servers": ["ns1.agency.example", "ns2.agency.example"],
      "contact": "hostmaster.agency.example",
      "ttl": 300,
      "allow_updates": ["127.0.0.1/32", "10.1.0.0/16"]
    }
  ]
}
