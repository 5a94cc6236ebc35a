# Meter load profile reader
A TCP server that reads billing intervals from electricity meters using DLMS/COSEM.
