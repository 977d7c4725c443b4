# Committee by lot with quotas
A command that counts the committees that meet overlapping quotas, gives each volunteer's exact chance, and draws one committee in a way that members can verify.
