.desk { align-self: stretch; grid-template-rows: auto auto 1fr }
