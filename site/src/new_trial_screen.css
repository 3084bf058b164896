.tall { min-height: 16rem }
