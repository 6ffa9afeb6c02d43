.profile { max-width: none }
