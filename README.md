# Notification digests

A worker that folds bursts of activity into one readable summary per person.
