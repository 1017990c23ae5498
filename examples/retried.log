Client -> Server: login
# no reply yet
Client -> Server: login
Server -> Client: denied
