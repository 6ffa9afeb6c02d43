// The days that still need a report though their outing was cancelled or moved.
