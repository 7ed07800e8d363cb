# Which District Am I In

A TCP server that tells people which council, school district and local office serve them.
