#whats-next p { max-width: none }
