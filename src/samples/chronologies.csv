name,note
Sample High,Akhenaten shares the throne with Amenhotep III for twelve years.
Sample Middle,"Akhenaten succeeds Amenhotep III, and Horemheb has a long reign."
Sample Low,"Horemheb has a short reign, and Shebitku comes before Shabaka."
