#time-to-pick p { max-width: none }
