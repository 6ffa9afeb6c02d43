{
  "text: That changed just as you pressed it, so nothing was done. Please check it and press again.": "The screen has just changed, so nothing was done. Please check it and press again."
}
