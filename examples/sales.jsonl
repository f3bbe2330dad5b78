{"id": "1001", "paid": "9.00", "lines": [{"item": "Café", "tax_category": "ICMS 7", "quantity": "2", "unit_price": "4.50", "total": "9.00"}]}
{"id": "1002", "paid": "200.00", "lines": [{"item": "Gasolina", "tax_category": "ICMS 61", "quantity": "3.391", "unit_price": "5.90", "total": "20.00"}, {"item": "Óleo", "tax_category": "ICMS 18", "quantity": "4", "unit_price": "45.00", "total": "180.00"}]}
{"id": "1003", "paid": "100.00", "lines": [{"item": "Parafuso", "tax_category": "ICMS 18", "quantity": "300", "unit_price": "0.33", "total": "100.00"}]}
{"id": "1004", "paid": "19.90", "lines": [{"item": "Camiseta", "tax_category": "ICMS 18", "quantity": "1", "unit_price": "19.99", "total": "19.90"}]}
{"id": "1005", "paid": "50.00", "lines": [{"item": "Arroz", "tax_category": "ICMS 7", "quantity": "1", "unit_price": "5.00", "total": "50.00"}]}
{"id": "1006", "paid": "97.00", "coupon": "10.00", "freight": "7.00", "lines": [{"item": "Café", "tax_category": "ICMS 7", "quantity": "2", "unit_price": "15.00", "total": "30.00"}, {"item": "Camiseta", "tax_category": "ICMS 18", "quantity": "1", "unit_price": "80.00", "discount": "10.00", "total": "70.00"}]}
