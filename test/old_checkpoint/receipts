‚¥BÛà¡ß0ù¬GopeningX ©+,<ÚçÓO¨UŠLÂ[­ıg‡’*ò-Ù„e1