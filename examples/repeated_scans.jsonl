{"id": "2001", "paid": "40.90", "lines": [{"item": "Cerveja", "tax_category": "ICMS 25", "quantity": "1", "unit_price": "4.50", "total": "4.50"}, {"item": "Arroz", "tax_category": "ICMS 7", "quantity": "1", "unit_price": "22.90", "total": "22.90"}, {"item": "Cerveja", "tax_category": "ICMS 25", "quantity": "2", "unit_price": "4.50", "total": "9.00"}, {"item": "Cerveja", "tax_category": "ICMS 25", "quantity": "1", "unit_price": "4.50", "total": "4.50"}]}
