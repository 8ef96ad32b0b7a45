li { align-items: center }
