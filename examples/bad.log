Client -> Server: login
Server -> Client: token
Client -> Server: rate shop
Client -> Server: logout
