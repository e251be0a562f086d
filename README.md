# Bench Power Supply

A simulated three-channel programmable supply, for debugging test scripts without burning boards.
It takes SCPI-style commands over TCP.
