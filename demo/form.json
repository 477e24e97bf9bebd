{"fields": ["Surname", "First name", "Born", "Town", "Postcode", "Phone", "Plot"]}