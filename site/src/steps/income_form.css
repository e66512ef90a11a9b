.field-pair { align-items: start }
