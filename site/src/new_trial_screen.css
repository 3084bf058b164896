form { max-width: none }
.tall { min-height: 16rem }
