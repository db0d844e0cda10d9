# Fastest Stretch of a Run

Replaces a running group's whole-lap personal bests with the fastest stretch starting anywhere, and
shows which club records change hands.
