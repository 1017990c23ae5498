Client -> Server: login
Server -> Client: token
Client -> Server: add item
Server -> Store: reserve
Server -> Client: added
Client -> Server: add item
Server -> Store: reserve
Server -> Client: added
Client -> Store: rate shop
Client -> Server: logout
