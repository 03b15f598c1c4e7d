expect listed(["Mia"]) == "Mia" and listed(["Mia", "Leo", "Kai"]) == "Mia, Leo and Kai"
