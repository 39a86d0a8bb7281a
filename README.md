# Subscriber Privacy Budget

An HTTP service that answers counting questions about subscribers with added noise, and charges a
privacy budget only to the groups that each question touches.
